# Each row is one rhyme, in a southern English accent. Words that are joined by a slash begin their
# last syllable alike, as "see" and "sea" do, so they don't count as rhyming with each other.
tea three be me tree knee key free he fee dundee see/sea glee brie potpourri pedigree/degree bourgeoisie/chimpanzee v gp/pea
two brew crew blue do adieu/overdue withdrew you knew/canoe choo goo stew ooh mew pursue/lasso yahoo/ballyhoo phew shoe kazoo/zoo bamboo through review/view pew cue/queue clue
pride inside/side cried wide
nine dine line
night/knight fright light site/sight/recite right bright bite appetite/tight white quite sprite mite/dynamite/might fahrenheit/height fight spite
say today/day away/way play
black back knack
tin in chin thin
dread fled said dead bed head red spread wed shed fed bled zed sled bread quadruped instead thread ned
rhyme time
know ago/go blow oh flow sloe low so
rank tank
dust disgust
times rhymes mimes
call/recall wall small all
sweet meet beat feet neat greet treat
sun one bun none/nun begun/gun fun pun run
ease knees sneeze trees please
played stayed serenade
plant shan't
cream dream
dessert alert
hair there prayer spare swear
flaw jaw raw
hunch lunch
found around ground bound sound
rain again weathervane lane complain/explain spain cane jane entertain dunblane champagne/campaign/pain mein/main seine disdain/dane chain cellophane
pie thigh try tie supply/reply shy cry nigh why fly eye sky sigh dry high sty fry lie alibi die my guy
cat hat that mat rat fat sat flat chat gnat bat brat plutocrat/autocrat prat cravat thermostat habitat proletariat drat splat
jam am tram ham sam clam sham amsterdam lamb pram pam exam swam spam scam yam slam telegram/gram/diagram cram
car far tar/guitar bar ajar papa are/caviar star cigar reservoir spa tsar/bazaar/bizarre ha samovar hurrah blah
rum hum numb chum glum become/come some/sum dumb plum thumb mum yum scum gum tum swum slum bum um/equilibrium/pandemonium/aquarium
pen when then ten men hen glen ken den wren ben zen fen gwen yen len sven n/cayenne
last fast
drop stop
moan known
mind kind find
fear disappear here year dear
roared board
hit bit
match latch scratch
shook look
score door more four floor swore
deep keep
confessed rest guest distressed
overbold told
shock clock
check neck
distraught nought
moon noon
lamp damp
distress dress
church lurch
leg egg
came tame shame game name
roof proof
eight late gate plate fate
live give
sprang twang
wing swing
force course
leaf grief
wrote throat vote
report sort
size thighs
five hive
suit root
feel appeal
wings things
twice advice
file style
roots boots
stem them
pot not forgot
tooth youth
tick quick
soil boil
jaws cause
spike alike
taste waste
rude food
end friend
would good
spell well tell
week shriek
which hitch
