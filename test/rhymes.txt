# Each row is one rhyme, in a southern English accent. Words that are joined by a slash begin their
# last syllable alike, as "see" and "sea" do, so they don't count as rhyming with each other.
tea three be me tree knee key free he fee dundee see/sea debris chablis potpourri pedigree/degree bourgeoisie/chimpanzee v gp
two brew crew blue do adieu withdrew you knew
pride inside
nine dine
night fright
say today
black back knack
tin in
dread fled said dead
rhyme time
know ago blow
rank tank
dust disgust
times rhymes
call wall small all
sweet meet
sun one bun none begun
ease knees
played stayed
plant shan't
cream dream
dessert alert
hair there
flaw jaw
hunch lunch
found around
