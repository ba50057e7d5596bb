# How each word in the verse is said, in a southern English accent. Hyphens divide the syllables, and
# the main stress is in capitals. A word of one syllable may fall on the beat or off it, apart from
# "a", "an" and "the".
a a-BOUT AB-so-lute a-DIEU ad-VICE a-GAIN a-GO ah AIR-borne a-JAR a-LERT AL-i-bi AL-ice all AL-most
AL-so AL-ways am a-MONG am-ster-DAM an and a-NOTH-er an-TIQUE AN-y AN-y-where AP-pe-tite AP-ple
AP-ples are ark a-ROUND ar-RIVED as ask asked a-SLEEP at aunt AUNT-ie AUNT-ie's AU-to-crat a-WAY
BA-ba's BA-by back BACK-wards bag bags BAG-shaw bake BALL-point bal-ly-HOO bam-BOO bar based
BASK-ing bat ba-ZAAR be bear's beat beats be-COME bed be-DAZ-zled BED-lam be-DRAG-gled been be-FORE
be-GINS be-GUN BE-ing be-LIEVE ben be-NEATH BENT-ley BER-ries BER-ry best BET-ter be-YOND big BI-ro
bit bite black BLACK-birds blame blast bled blew BLINK-ing BLIS-ter blocked blots BLOT-ter blow blue
BLUE-bot-tle board book boomed boot BOS-ton both BOT-tle BOT-tled bour-geoi-SIE brain brat bread
brew BRIEF-ly bri-GADE bright BRIT-ish BROL-ly broom brought brown bruised brush build BUILD-ing
built bulb bum bun burnt burst bus BUSI-ness but BUT-tered by
CAD-dy CAL-cu-lat-ing call called CALL-er came cam-PAIGN can can't CAN-dle's cane ca-NOE car card
CAR-pet case cat ca-TAS-tro-phe catch cats CAUL-dron CAV-i-ar ceased cha-BLIS chain chair chalk
chalked cham-PAGNE CHARM-ing chat CHAUF-feur cheap check checked cheers CHESH-ire chests CHIL-dren
chin CHI-na choo chow CHRIST-mas CHUFF-er chum ci-GAR claims clam clause CLEV-er clock CLOS-ing
cloud clouds clown cold come COM-fy COM-mon com-PLAIN con-FESSED con-FOUND-ed cost could COULD-n't
count COUNT-ed cram cra-VAT CRAY-on cream cream's crew CRICK-et cried cross crossed CRUM-pet
CRUST-ed cry cup CUS-tard
DAI-ly DAM-son dark DARK-ness dash days de dead deal DEAL-er dear de-BRIS DE-cent deep de-GREE
DEL-hi de-LIGHT den de-PENDS de-SERT des-SERT did DID-n't dim dine dis-ap-PEAR dis-ap-POINT-ing
dis-CUSS dis-DAIN dis-GUST dis-TRACT-ed dis-TRAUGHT DIV-ing do dodged does dogs don don't done door
dose DOUGH-nut's down DOWN-ward drapes dread DREAD-ful dream drenched drew DRIB-ble DRIB-bled drink
DRIP-ping drips drives drooped drop DROP-lets DROWN-ing dry dumb dun-BLANE dun-DEE dust DY-ing
DY-na-mite
earl earned earth's ease EAS-i-er EAS-y eat EIN-stein's EMP-ty end ends EN-e-my e-NOR-mous EN-ter
en-ter-TAIN E-ven EV-ery EV-i-dent ex-AM ex-CLUD-ed ex-CUSE ex-PLAIN eye eyes
faced FAHR-en-heit failed fair fair's fairs falls FA-mous far FARM-er fast fat FA-tal fear FEATH-er
fed fee feed feel feet fell fen few fight FIG-ures FILL-ings find fine fire first flan FLAP-ping
flask flat flaw flea's fled flew flight FLOW-er fly FLY-trap foe FOOT-prints for ford FORE-cast
for-GIVE FOR-ty fought found FOUN-tain four free friends fright from front fruit fry full fun fur
fuss
game GAR-age gave gene GEN-e-sis GEN-tle get GET-ting GIN-ger gives glen GLOW-ing glum gnat go goes
GOLD-ie gone goo good good-BYE goose got gram grand GRA-vy great green grey griefs grinned grog grow
GROW-ing GRUM-ble guest gui-TAR gum gummed gun gwen
ha HAB-i-tat had hair hairs half half-WAY HALT-ed ham HARD-ly has hat hate have HAVE-n't he he'd
he's head hear heard heaved HEAV-en's hedge height hen her here here's high HIGH-er hill him hip his
hit ho hold HOL-low HOL-low-ness home HONK-ing hopes horn HOR-ner HORSE-less hot hour house how hum
HUM-ble hunch HUN-dred HUN-gry
i i'd i'll i'm i've ice if in in-CLINED in-FUSED INK-well INK-y in-SIDE in-SPECT-ed in-STEAD
in-SUR-ance IN-to IN-ward is it it's its
jack jam ja-MAI-ca jam-bo-REE jane jars jaw join jove juice just
ka-ZOO keep KEEP-er's keeps KEL-ly ken kept KET-tle's key KID-ney kill kind knack knee knees knew
knocks know known
LA-dy-bird lamb lane las-SO last latch late LA-ter laughed leaf LEAK-ing LEAK-y leaned leaves left
LEG-ged legs len let let's licked LID-ded lie lift light like lined lips LIQ-uid lit LIT-tle live
lives LIV-ing lock long LONG-ing look looked looks lord lord's lost lot loud love loved LOVE-ly
lunch lurk LY-ing
MAD-am made main MAIN-ly MA-jor make marked marks MAR-ma-lade mat match me meant me-DIC-i-nal meet
MEET-ing mein MEL-ton men met mew mid might MIGHT-i-er MIGHT-y milk mince MINCE-meat mind miss
MISS-ing MIS-ter mite mixed moan moaned mob MON-sters more MORN-ing most MOST-ly moth MO-tor mouth
MOV-ie MOW-bray MR-s much mum MUR-dered MUR-mured must MUST-n't my
named NAP-kin NAS-ty NA-vy NEAR-ly NEAT-ly neck need NEIGH-bour's NEV-er nib nice NICE-ly nigh night
nights nil nine nip no none not NOT-ed NOTH-ing nought now numb NUM-bers nun
OC-cu OC-cu-pied of off oh old on once one ON-ly ooh or OR-chard ought out out-SIDE OV-en o-ver-BOLD
o-ver-SLEPT own
packed pale pam pa-PA parched PAR-don parked passed PAS-try path paused pea peas PED-i-gree peep pen
PEO-ple pepys PER-fect PER-fect-ly per-HAPS PET-rol phew phrase PIC-nic pie PIL-low PIM-lott
PIN-stripe pint PI-rate PI-rate's place plain planned plant play played PLAY-ing PLEAS-ant please
plum plums PLU-to-crat POCK-et POCK-et's POL-i-cy poor pork POST-er posts pot pot-pour-RI pour
POUR-ing pram prat prayers PRE-mi-ums pre-OC-cu-pied pre-SERVES PRET-ty pride PRIN-cess proof proud
PUD-ding's pun PURR-ing purrs pur-SUE put puts py-JA-mas
QUAD-ru-ped quart quiche QUI-et quill QUILT-ed quite
RAC-ing rain raised RAI-sin rank RASP-berry rat RATH-er read REAL-ly re-CALL re-CITE REC-ord red
re-MIND re-NOWNED re-PLY RES-er-voir rest re-STRAINT re-VERSE rhyme rhymes right road ROAD-side
roared rode roll rolled roof roofed room roots ROS-es round ROV-ing rows rude rum run runs
said SAIL-or sam same SAM-o-var sat saw say says scam scared scarf scat scone scones score SCRIB-ble
scum sea see seemed seems seine set SEV-en SHAD-ow's shall sham shan't she she'd she's shed sheep
sheer sheets shelf SHEP-herd SHEP-herd's shock shoe shook short shot should showed SHOW-ing shrub
shuts shy side sigh sighed sight sign SI-lent sill SIM-ply sing SING-ing sipped sit site six skid
sky slam slapped sled sleeps slice SLIGHT-ly slum small smeared smile smiled sneeze sneezed so
soaked SO-fa soft sold some SOME-one's SOME-thing sort spa spain spam spare speech speed spend spied
SPILL-ing SPLEN-did spoon spot spots spread sprite squashed squid stand star start START-ed starts
STATE-ment stay stayed steak steal steam stepped stew stewed stick STICK-y still stood stop stopped
straight strike stripes stuck sty SUBT-ly such SUD-den SUG-ar SUG-ared sum sums sun SUN-day su-PERB
sup-PLY sus-PENSE swam sway swear sweet SWEET-ly swing switch sword swum
take TAK-en takes tall tank tar tart tea tease TED-dy teeth TEL-e-gram tell ten tend than thank that
that's the them then there there's THER-mo-stat these they they'd they're they've thin thing things
think THINK-ing this those though thought three through thumb tie tight till time times tin TI-ny to
toast to-DAY toed told tongue's too took top tot TO-tal touch tower TRAF-fic TRAF-fic's train tram
TREA-cle tree trees trick tried TRI-fle TROU-ble TRUM-pet try tsar tube tucked TUES-day tum TUN-nel
turn twice twig
UN-cle un-TIL up up-HOL-stered up-ON upped use used
vain VER-ti-cal VER-y vroom
WAIT-ing walk walked wall wand wants warm was wasp wasps WA-ter WA-ter's we we're we've wears
WEATH-er-vane wed well went were wet what what's wheels when where where's which while WHISK-ered
white who why wide WIDE-ly will win WIND-ed WIND-screen winged wings wiped wish wit witch with
with-DRAW-al with-DREW with-OUT won't WOOL-ly word work WORK-ing worth would WOULD-n't wren WRIT-ten
wrong
ya-HOO yam YAWN-ing yawns year yen yes yet yo you you'll you're you've young your yum
zed zen zoo
