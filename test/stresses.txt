# How each word in the verse is said, in a southern English accent. Hyphens divide the syllables,
# and the main stress is in capitals. A word of one syllable is stressed, unless it's an article or
# is in weak_words.txt.
a a-BOUT AB-so-lute ab-so-LUTE-ly ab-SORB-ing a-DIEU ad-VICE a-GAIN aged a-GO a-GREES ah
AIR-borne a-JAR a-LERT AL-i-bi AL-ice a-LIKE all AL-most AL-so AL-ways am a-MONG AM-ple am-ster-DAM
an and a-NOTH-er AN-swer ant an-TIQUE AN-y AN-y-bod-y AN-y-where ap-PEAL AP-pe-tite AP-ple AP-ples
are ark a-ROUND ar-RIVED as ask asked a-SLEEP at ate aunt AUNT-ie AUNT-ie's AU-to-crat a-WAY
BA-ba's BA-by back BACK-wards BAD-ly bag bags BAG-shaw bake BALL-point bal-ly-HOO bam-BOO bank
BAN-ner bar based BASK-ing bat ba-ZAAR be bear bear's beat beats be-COME bed be-DAZ-zled BED-lam
be-DRAG-gled been BEE-tle be-FORE be-GINS be-GUN be-HIND BE-ing be-LIEVE be-LIEVED ben be-NEATH
BENT-ley BER-ries BER-ry be-SIDE best BET-ter be-TWEEN be-YOND big BIG-gest BI-jou BI-ro bit bite BIT-ing
black BLACK-birds blame blast bled bless blew BLINK-ing BLIS-ter blocked blood blots BLOT-ter blow
blue BLUE-bot-tle board boil book boomed boot boots born BOS-ton both BOT-tle BOT-tled bound
BOUND-er bour-geoi-SIE bowed brain brat bread brew brie BRIEF-case BRIEF-ly bri-GADE bright BRIT-ish
BROL-ly broom brought brown bruised brush build BUILD-ing built bulb bum BUM-ble BUM-ble-bee bun
burnt burst bus BUSI-ness but BUT-tered by
CAD-dy CAL-cu-lat-ing call called CALL-er came cam-PAIGN can can't CAN-dle's cane ca-NOE CAN-on car
card CAR-pet case cat ca-TAS-tro-phe catch cats CAUL-dron cause CAV-i-ar ceased chain chair
chalk chalked cham-PAGNE CHAP-el CHARM-ing chat CHAUF-feur cheap check checked cheers CHESH-ire
chests CHIL-dren chin CHI-na choo chow CHRIST-mas CHUFF-er chum church ci-GAR claims clam clause
cleared CLEV-er clock close CLOS-ing cloud clouds clown clue cold come comes COM-fy COM-mon
com-PLAIN COM-rade con-FESSED con-FOUND-ed cost could COULD-n't count COUNT-ed course cram CRAN-ny
cra-VAT CRAY-on cream cream's cress crew CRICK-et cried cross crossed CRUM-pet CRUST-ed cry cue cup
CUS-tard
DAD-dy DAI-ly damp DAM-son dark DARK-ness dash day days de dead deal DEAL-er dear DE-cent
deep de-GREE DEL-hi de-LIGHT den DEN-tal de-PENDS de-SERT des-SERT did DID-n't DIF-fered di-GEST-ing
DIG-ni-fied dim DIM-mock dine dis-ap-PEAR dis-ap-POINT-ing dis-CUSS dis-DAIN dis-GUST dis-LIKE
dis-TRACT-ed dis-TRAUGHT dis-TRESS dis-TRESSED DIV-ing do DOC-tor dodge dodged does dogs don don't
done door dose DOUGH-nut's down DOWN-ward drapes dread DREAD-ful dream drenched dress dressed drew
DRIB-ble DRIB-bled drink DRIP-ping drips drives drooped drop DROP-lets dropped DROWN-ing dry due
dumb dun-BLANE dun-DEE dust DY-ing DY-na-mite
earl EAR-ly earned earth's EAR-wig ease EAS-i-er EAS-y eat egg eight EIN-stein's EM-met EMP-ty
EN-cores end ends EN-e-my e-NOR-mous en-QUIR-ies EN-ter en-ter-TAIN ER-ror E-ven EV-ery EV-i-dent
ex-AM ex-CLUD-ed ex-CUSE EX-pert ex-PLAIN eye eyes
faced FAHR-en-heit failed faint faints fair fair's fairs faith falls FA-mous far FARM-er fast fat
FA-tal fate fear FEATH-er fed fee feed feel feet fell felt fen few FID-dle fight FIG-ures file
FILL-ings fills find fine fire first five flan FLAP-ping flask flat flaw flea's fled flew flight floor
floss flow FLOW-er fly FLY-trap foe folk food FOOT-prints for force ford FORE-cast for-GIVE for-GOT
FOR-ty fought found FOUN-tain four free friend friends fright from front fruit fry full fun fur fuss
game GAR-age GAR-den gate gave gene GEN-e-sis GEN-tle GENT-ly get GET-ting GIN-ger give gives
GLASS-es glee glen GLOW-ing glum gnat gnawed go goes GO-ing GOLD-ie gone goo good good-BYE goose GOS-sip
got gram grand grave GRA-vy great green greet grew grey grief griefs grinned grog ground grow
GROW-ing grown GRUM-ble guest gui-TAR gum gummed gun GUR-gles gwen
ha HAB-it HAB-i-tat had hair hairs half half-WAY HALT-ed ham HARD-ly has hat hate have HAVE-n't he he'd
he's head hear heard heaved HEAV-en's height HEL-met help hen her here here's her-SELF
HIC-cups HID-ing high HIGH-er hill him hip his hit hitch hive ho hold hole HOL-low HOL-low-ness home
HONK-ing hopes HOP-ing horn HOR-ner HORSE-less hot hour house how hum HUM-ble hunch HUN-dred HUN-gry
hurt
i i'd i'll i'm i've ice if in in-CLINED in-FUSED INK-well INK-y in-SIDE in-SPECT-ed in-STEAD
in-SUR-ance IN-to IN-ward is it it's its
jack jam ja-MAI-ca jam-bo-REE jane jars jaw jaws join JO-nah jove juice just
ka-ZOO keep KEEP-er's keeps KEL-ly ken kept KET-tle's key KID-ney kill kind KIND-ly knack knee knees
knew KNOCK-ing knocks know known
LA-dy LA-dy-bird lamb lamp LAND-ed LAND-ing lane LARG-ish las-SO last latch late LA-ter LA-test laughed leaf
LEAF-y LEAK-ing LEAK-y leaned leaves left leg LEG-ged legs len let let's licked LID-ded lie life lift light
like line lined lips LIQ-uid LIST-ed lit LIT-tle live lived lives LIV-ing LO-cal lock long longed
LONG-ing LONG-shanks look looked looks lord lord's LOS-ing lost lot lots loud love loved LOVE-ly low
lunch lurch lurk LY-ing
MAD-am made MAE-stro main MAIN-ly MA-jor make MAN-y marched marked marks MAR-ma-lade mat match
MAY-fly MAY-hew me meal meant MED-al me-DIC-i-nal meet MEET-ing mein MEL-ton men MEN-tioned met mew
mid MID-dle might MIGHT-i-er MIGHT-y mile milk mimes mince MINCE-meat mind MIND-ing MIN-utes miss
MISS-ing MIS-ter mis-TOOK mite mixed moan moaned mob MON-sters moon moons more MORN-ing mos-QUI-to
most MOST-ly moth MOTH-er's MO-tion's MO-tor mouth MOV-ie MOW-bray MR-s much mum MUR-dered MUR-mured
must MUST-n't my
name named NAN-ny NAP-kin NAS-ty NA-vy near NEAR-ly neat NEAT-ly neck need NEE-dle NEIGH-bour's NEV-er
next nib nice NICE-ly nigh night nights nil nine NINE-ty nip no NO-ble none noon NORTH-ward not note
NOTE-book NOT-ed NOTH-ing nought now NO-where numb NUM-ber NUM-bers nun
oc-CA-sioned OC-cu OC-cu-pied of off oh old OLD-est on once one ON-ly ooh or OR-chard OR-di-nar-y
OTH-er ought out out-SIDE OV-en o-ver-BOLD o-ver-DUE o-ver-SLEPT own
paced packed pale pam pan pa-PA parched PAR-don parked part PAR-tial pass passed past PAS-try path
paused pea peas PED-i-gree peep peer pen PEO-ple pepys PER-fect PER-fect-ly per-HAPS PET-rol pew
phew phrase PIC-nic pie PIL-low PIM-lott PIN-stripe pint PI-rate PI-rate's place plain planned plant
plate play played PLAY-ing PLEAS-ant please plum PLUMB-ing plums PLU-to-crat POCK-et POCK-et's
POINT-ed POL-i-cy POL-len poor porch pork POST-er posts pot pot-pour-RI pour POUR-ing pram prat
prayer prayers PRE-cious PRE-mi-ums pre-OC-cu-pied pre-SERVES PRET-ty pride PRIN-cess
pro-CEED-ed proof PROP-er proud PUD-ding's pulse pun PURR-ing purrs pur-SUE put py-JA-mas
QUAD-ru-ped quart queue quiche quick QUI-et quill QUILT-ed quite
RAC-ing rain raised RAI-sin ran rank RASP-berry rat RATH-er raw read REAL-ly re-CALL re-CITE REC-ord
red re-MAIN-der re-MIND re-NOWNED re-PLY re-PORT RES-er-voir rest re-STRAINT re-TIRED re-VERSE
re-VERSED re-VIEW rhyme rhymes right road ROAD-side roared rode roll rolled roof roofed room root
roots ROS-es ROT-ten round ROUND-ing rounds ROV-ing rows rude rum run RUN-ning runs rush
said SAIL-or sam same SAM-o-var sap's sat saw say SAY-ing says scam scared scarf scat SCHOL-ar-ly
scone scones score scratch SCRIB-ble scum sea search see seemed seems seen seine ser-e-NADE
SER-geant set SEV-en SHAD-ow's shall sham shame shan't she she'd she's shed sheep sheer sheets shelf
SHEP-herd SHEP-herd's SHIN-y shock shoe shook SHOP-ping short shot should showed SHOW-ing shriek
shrub shuts shy side sigh sighed sight sign SI-lence SI-lent sill SIM-ply sing SING-ing SIN-gle
sipped SIS-ter sit site six size skid sky slam slapped sled sleeps slice SLID-ing SLIGHT-ly slipped
sloe slum small smeared smile smiled sneeze sneezed snug so soaked SO-fa soft soil sold some
SOME-how SOME-one's SOME-thing sort sound spa spain spam spare speak speech speed spell spend spied
spike SPILL-ing SPLEN-did spoon spot spots sprang spread sprite squashed squid STAG-es stake stalk
stand star start START-ed starts STATE-ment stay stayed STAY-ing steak steal steam stem stepped stew
stick STICK-y still stood stop stopped straight strike stripes stroke stuck STUD-y sty style
SUBT-ly sub-TRACT-ed such SUD-den SUG-ar SUG-ared suit sum sums sun SUN-day su-PERB sup-PLY
sup-PORT-ing sus-PENSE sus-PI-cious swabs SWAL-low swam sway swear sweet SWEET-ly swing switch sword swore
sworn swum
TAIL-coat take TAK-en takes tall tame tank tape tapped tar tart taste tea tease TED-dy teeth TEL-e-gram
tell ten tend TEN-nis than thank that that's the them then there there's THER-mo-stat these they
they'd they're they've thigh thighs thin thing things think THINK-ing this those though thought
three throat through thumb tick tie tight till time times tin TI-ny to toast to-DAY toed told
tongue's to-NIGHT too took tooth TOOTH-pick top tot TO-tal touch to-WARDS tower TRAF-fic TRAF-fic's
train tram TREA-cle treat tree trees tre-MEN-dous trick tried TRI-fle TROU-ble TRUM-pet TRUN-dle try
tsar tube tucked TUES-day tum TUN-nel turn TUT-ti twang TWEN-ty twice twig
um UN-cle UN-ion un-TIL un-WANT-ed up up-HOL-stered up-ON upped UP-ward UR-gent use used
vain VAN-ished VER-ti-cal VER-y view vote vroom
wait WAIT-ing walk walked wall walls wand want wants warm warmed was wasp wasps waste watch WA-ter
WA-ter's way ways we we're we've wears WEATH-er-vane wed week WEEK-ends well went were wet what
what's wheels when where where's which while WHIN-ing WHISK-ered white who who'd why wide WIDE-ly
will win WIND-ed WIND-screen wing winged wings wiped WIS-er wish wit witch with with-DRAW-al
with-DREW with-OUT won won't WON-dered WOOL-ly word work WORK-ing worth would WOULD-n't wren write
WRIT-ten wrong wrote
ya-HOO yam YAWN-ing yawns year yen yes yet yo you you'll you're you've young your youth
yum
zed zen zoo
