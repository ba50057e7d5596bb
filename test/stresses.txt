# How each word in the verse is said, in a southern English accent. Hyphens divide the syllables, and
# the main stress is in capitals. A word of one syllable may fall on the beat or off it, apart from
# "a", "an" and "the".
a a-BOUT a-DIEU ad-VICE a-GAIN a-GO AIR-borne a-LERT AL-i-bi AL-ice all AL-most AL-ways am an and
AP-ple AP-ples are ark a-ROUND ar-RIVED as asked at aunt AUNT-ie's AU-to-crat a-WAY
back bag BAG-shaw bake BASK-ing bat be been be-FORE be-GINS be-GUN BE-ing be-LIEVE be-NEATH BET-ter
big bit black BLACK-birds blame BLIS-ter blow blue BLUE-bot-tle BOS-ton both bour-geoi-SIE brain
brat brew BRIEF-ly bri-GADE BRIT-ish BROL-ly broom brought brown brush build BUILD-ing bun burnt
burst bus BUSI-ness but by
CAD-dy call came cam-PAIGN can can't cane case cat ca-TAS-tro-phe catch cats CAUL-dron ceased
cha-BLIS chain cham-PAGNE chat checked CHESH-ire chests CHI-na choo chow CHRIST-mas CHUFF-er claims
clause cloud clouds clown cold come COM-mon com-PLAIN could COULD-n't count cra-VAT cream cream's
crew CRICK-et cried CRUST-ed cry cup CUS-tard
days dead deal dear de-BRIS de-GREE DEL-hi des-SERT did dine dis-ap-POINT-ing dis-DAIN dis-GUST do
dodged does dogs don't down DOWN-ward dread DREAD-ful dream drew drink DRIP-ping drips drop
DROP-lets dry dun-BLANE dun-DEE dust
earl ease EAS-i-er EAS-y eat end EN-e-my en-ter-TAIN E-ven EV-i-dent ex-CLUD-ed ex-CUSE ex-PLAIN eye
faced falls FA-mous fat FA-tal fear fed fee feed feet FILL-ings fire first flan flat flaw flea's
fled flew fly FLY-trap FOOT-prints for FORE-cast for-GIVE FOR-ty fought found four free fright from
front fry fur fuss
gene get GIN-ger gnat goes gone goo good got GRA-vy great grey grinned guest
HAB-i-tat had hair hairs half HARD-ly has hat have HAVE-n't he he'd he's head hear heard HEAV-en's
hedge her here high hill him his hit home hopes HOR-ner hot house how HUM-ble hunch HUN-dred HUN-gry
i i'd i'll i'm i've in in-CLINED in-FUSED in-SIDE in-SPECT-ed in-SUR-ance IN-ward is it it's its
jack jane jaw just
keep KEL-ly kept KET-tle's key KID-ney kill kind knack knee knees knew know
LA-dy-bird lane late LA-ter leaf LEAK-ing leaves left LEG-ged let LID-ded lie lift like lined
LIT-tle live lives long look looked looks lord lord's lost love loved LOVE-ly lunch
MAD-am made main MAIN-ly MA-jor make mat me meet mein MEL-ton men met mew might milk mince
MINCE-meat miss MIS-ter mob more MORN-ing MOW-bray MR-s MUR-mured must MUST-n't my
NAP-kin NAS-ty NEAR-ly need NEIGH-bour's NEV-er NICE-ly nigh night nights nine no none not NOTH-ing
now
OC-cu OC-cu-pied of off on once one ON-ly ooh or ought out
pale parched PAR-don passed PAS-try path paused PED-i-gree peep PER-fect-ly phrase PIC-nic pie
PIM-lott PIN-stripe place plain planned plant played please plum PLU-to-crat POL-i-cy poor pork pot
pot-pour-RI pour POUR-ing prat PRE-mi-ums pre-OC-cu-pied pride proud PURR-ing purrs pur-SUE put
quiche QUI-et quite
rain rank rat RATH-er read REAL-ly REC-ord red re-MIND re-PLY re-STRAINT rhyme rhymes rolled roof
roofed room roots rows rude run runs
said same sat saw say says scat scone scones sea see seemed seems seine set SEV-en shall shan't she
she'd she's SHEP-herd SHEP-herd's shook should showed shrub shy sigh sighed SIM-ply SING-ing sipped
sit six sky sleeps slice SLIGHT-ly small smile smiled so some SOME-thing sort spain spied SPILL-ing
SPLEN-did spot spots spread stand starts stay stayed steak steal steam stepped stew stewed stood
stopped straight stripes stuck sty SUBT-ly SUD-den SUG-ar SUG-ared sun SUN-day su-PERB sup-PLY sweet
SWEET-ly swing
TAK-en takes tank tart tea tease teeth than thank that that's the them there there's THER-mo-stat
they they'd they're they've think those thought three through thumb tie time times tin TI-ny to
to-DAY tongue's took train tree trick TRI-fle TROU-ble try twice
up up-HOL-stered up-ON upped
vain VER-ti-cal VER-y
walk walked wall wants warm was wasp WA-ter WA-ter's we we're we've wears WEATH-er-vane well went
wet what what's where where's while WHISK-ered who why wide will win WIND-ed wiped wish witch with
with-DRAW-al with-DREW won't word work would
yes you you'll you're you've your
