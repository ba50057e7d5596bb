# The words of one syllable that speech doesn't stress, unless they end a phrase. Any other word of
# one syllable is stressed, apart from "a", "an" and "the", which never are. "That" and "some" are
# left out, since they're stressed when they point at something.
and as but if nor or than
at by de for from in of on till to with
he her him his i it its me my our she their them they us we you your
am are be been can could did do does had has have is must shall should was were will would
he'd he's i'd i'll i'm i've it's she'd she's they'd they're they've we're we've you'll you're you've
there there's
