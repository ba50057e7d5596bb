# How each word in the verse is said, in a southern English accent. Hyphens divide the syllables, and
# the main stress is in capitals. A word of one syllable may fall on the beat or off it, apart from
# "a", "an" and "the".
a a-BOUT AB-so-lute a-DIEU ad-VICE a-GAIN a-GO AIR-borne a-JAR a-LERT AL-i-bi AL-ice all AL-most
AL-so AL-ways am am-ster-DAM an and a-NOTH-er an-TIQUE AP-pe-tite AP-ple AP-ples are ark a-ROUND
ar-RIVED as ask asked a-SLEEP at aunt AUNT-ie AUNT-ie's AU-to-crat a-WAY
BA-ba's BA-by back bag BAG-shaw bake BALL-point bal-ly-HOO bam-BOO bar based BASK-ing bat ba-ZAAR be
bear's beats be-COME bed be-DAZ-zled BED-lam be-DRAG-gled been be-FORE be-GINS be-GUN BE-ing
be-LIEVE ben be-NEATH BENT-ley BER-ries BER-ry BET-ter be-YOND big BI-ro bit bite black BLACK-birds
blame bled BLIS-ter blocked blots BLOT-ter blow blue BLUE-bot-tle book boot BOS-ton both BOT-tle
BOT-tled bour-geoi-SIE brain brat bread brew BRIEF-ly bri-GADE bright BRIT-ish BROL-ly broom brought
brown bruised brush build BUILD-ing built bulb bum bun burnt burst bus BUSI-ness but BUT-tered by
CAD-dy call called came cam-PAIGN can can't CAN-dle's cane ca-NOE car card CAR-pet case cat
ca-TAS-tro-phe catch cats CAUL-dron CAV-i-ar ceased cha-BLIS chain chair chalk cham-PAGNE CHARM-ing
chat CHAUF-feur cheap checked cheers CHESH-ire chests CHIL-dren CHI-na choo chow CHRIST-mas CHUFF-er
chum ci-GAR claims clam clause CLEV-er cloud clouds clown cold come COM-fy COM-mon com-PLAIN
con-FOUND-ed cost could COULD-n't count cram cra-VAT CRAY-on cream cream's crew CRICK-et cried cross
crossed CRUM-pet CRUST-ed cry cup CUS-tard
DAI-ly DAM-son dark DARK-ness days de dead deal DEAL-er dear de-BRIS DE-cent de-GREE DEL-hi de-LIGHT
den de-PENDS des-SERT did DID-n't dim dine dis-ap-POINT-ing dis-CUSS dis-DAIN dis-GUST dis-TRACT-ed
DIV-ing do dodged does dogs don don't door dose DOUGH-nut's down DOWN-ward drapes dread DREAD-ful
dream drenched drew DRIB-ble drink DRIP-ping drips drives drop DROP-lets DROWN-ing dry dumb
dun-BLANE dun-DEE dust DY-na-mite
earl earned earth's ease EAS-i-er EAS-y eat EIN-stein's EMP-ty end ends EN-e-my e-NOR-mous
en-ter-TAIN E-ven EV-ery EV-i-dent ex-AM ex-CLUD-ed ex-CUSE ex-PLAIN eye eyes
faced FAHR-en-heit fairs falls FA-mous far FARM-er fat FA-tal fear FEATH-er fed fee feed feel feet
fell fen fight FILL-ings find fine fire first flan FLAP-ping flask flat flaw flea's fled flew flight
FLOW-er fly FLY-trap foe FOOT-prints for ford FORE-cast for-GIVE FOR-ty fought found FOUN-tain four
free fright from front fruit fry full fur fuss
GAR-age gene GEN-e-sis GEN-tle get GET-ting GIN-ger gives glen GLOW-ing glum gnat go goes GOLD-ie
gone goo good goose got gram grand GRA-vy great green grey grinned grog grow GRUM-ble guest gui-TAR
gum gummed gwen
ha HAB-i-tat had hair hairs half ham HARD-ly has hat hate have HAVE-n't he he'd he's head hear heard
HEAV-en's hedge height hen her here here's high hill him hip his hit ho hold home HONK-ing hopes
horn HOR-ner HORSE-less hot hour house how hum HUM-ble hunch HUN-dred HUN-gry
i i'd i'll i'm i've ice if in in-CLINED in-FUSED INK-well INK-y in-SIDE in-SPECT-ed in-STEAD
in-SUR-ance IN-to IN-ward is it it's its
jack jam ja-MAI-ca jam-bo-REE jane jars jaw join juice just
ka-ZOO keep KEEP-er's keeps KEL-ly ken kept KET-tle's key KID-ney kill kind knack knee knees knew
knocks know
LA-dy-bird lamb lane las-SO last late LA-ter leaf LEAK-ing LEAK-y leaves left LEG-ged legs len let
LID-ded lie lift light like lined LIQ-uid lit LIT-tle live lives LIV-ing lock long LONG-ing look
looked looks lord lord's lost lot love loved LOVE-ly lunch lurk LY-ing
MAD-am made main MAIN-ly MA-jor make marks MAR-ma-lade mat me meant me-DIC-i-nal meet MEET-ing mein
MEL-ton men met mew might MIGHT-i-er milk mince MINCE-meat miss MISS-ing MIS-ter mite mixed mob
MON-sters more MORN-ing most MOST-ly moth MO-tor MOV-ie MOW-bray MR-s much mum MUR-dered MUR-mured
must MUST-n't my
named NAP-kin NAS-ty NA-vy NEAR-ly NEAT-ly neck need NEIGH-bour's NEV-er nib nice NICE-ly nigh night
nights nine nip no none not NOTH-ing now numb
OC-cu OC-cu-pied of off oh old on once one ON-ly ooh or OR-chard ought out out-SIDE o-ver-SLEPT own
packed pale pam pa-PA parched PAR-don parked passed PAS-try path paused pea peas PED-i-gree peep pen
PEO-ple pepys PER-fect PER-fect-ly per-HAPS PET-rol phew phrase PIC-nic pie PIL-low PIM-lott
PIN-stripe pint PI-rate PI-rate's place plain planned plant play played PLAY-ing PLEAS-ant please
plum plums PLU-to-crat POCK-et POCK-et's POL-i-cy poor pork POST-er posts pot pot-pour-RI pour
POUR-ing pram prat prayers PRE-mi-ums pre-OC-cu-pied pre-SERVES PRET-ty pride PRIN-cess proud
PUD-ding's PURR-ing purrs pur-SUE put puts py-JA-mas
QUAD-ru-ped quart quiche QUI-et quill QUILT-ed quite
RAC-ing rain RAI-sin rank RASP-berry rat RATH-er read REAL-ly re-CITE REC-ord red re-MIND re-NOWNED
re-PLY RES-er-voir rest re-STRAINT re-VERSE rhyme rhymes right road ROAD-side rode rolled roof
roofed room roots ROS-es round ROV-ing rows rude rum run runs
said SAIL-or sam same SAM-o-var sat saw say says scam scared scarf scat scone scones SCRIB-ble scum
sea see seemed seems seine set SEV-en SHAD-ow's shall sham shan't she she'd she's shed sheep sheer
sheets shelf SHEP-herd SHEP-herd's shoe shook short should showed shrub shuts shy side sigh sighed
sight sign SI-lent sill SIM-ply sing SING-ing sipped sit site six skid sky slam sled sleeps slice
SLIGHT-ly slum small smeared smile smiled so soaked SO-fa soft sold some SOME-one's SOME-thing sort
spa spain spam spare speed spend spied SPILL-ing SPLEN-did spoon spot spots spread sprite squashed
squid stand star start starts stay stayed steak steal steam stepped stew stewed stick STICK-y still
stood stopped straight strike stripes stuck sty SUBT-ly such SUD-den SUG-ar SUG-ared sun SUN-day
su-PERB sup-PLY sus-PENSE swam sway sweet SWEET-ly swing switch sword swum
take TAK-en takes tall tank tar tart tea tease TED-dy teeth TEL-e-gram tell ten tend than thank that
that's the them then there there's THER-mo-stat these they they'd they're they've thin things think
THINK-ing this those though thought three through thumb tie tight time times tin TI-ny to toast
to-DAY toed tongue's too took top tot touch tower TRAF-fic TRAF-fic's train tram TREA-cle tree trick
TRI-fle TROU-ble TRUM-pet try tsar tube tucked TUES-day tum TUN-nel turn twice twig
UN-cle up up-HOL-stered up-ON upped use
vain VER-ti-cal VER-y vroom
WAIT-ing walk walked wall wand wants warm was wasp wasps WA-ter WA-ter's we we're we've wears
WEATH-er-vane wed well went were wet what what's wheels when where where's while WHISK-ered white
who why wide will win WIND-ed WIND-screen winged wings wiped wish wit witch with with-DRAW-al
with-DREW with-OUT won't WOOL-ly word work would wren WRIT-ten wrong
ya-HOO yam YAWN-ing yawns yen yes yo you you'll you're you've young your yum
zed zen zoo
