# How each word in the verse is said, in a southern English accent. Hyphens divide the syllables, and
# the main stress is in capitals. A word of one syllable may fall on the beat or off it, apart from
# "a", "an" and "the".
a am and AP-ple are as a-WAY
be be-NEATH BOS-ton bour-geoi-SIE brew BRIT-ish brown but
CAD-dy cha-BLIS chests CHI-na crew cup
de-BRIS de-GREE DEL-hi did do don't DREAD-ful drink drop dun-DEE
earl E-ven
fee first for free from fuss
goes got GRA-vy grey
had have HAVE-n't he hedge HUN-dred
i i'd i'll i've in-FUSED is it it's
just
keep KET-tle's key kill kind knee
leaves LIT-tle look lord love LOVE-ly
make me milk mob MORN-ing must
NEAR-ly no NOTH-ing now
of on ON-ly or
parched PED-i-gree please pot pot-pour-RI
quite
read REAL-ly
scone scones sea see seems set shall shrub SIM-ply sipped some sort SPILL-ing SPLEN-did stay steal
steam stewed stopped SUG-ar
tea tease thank that the there there's three time to tree
up
VER-y
warm was WA-ter we well what what's where where's who with
you you're your
