# How each word in the verse is said, in a southern English accent. Hyphens divide the syllables, and
# the main stress is in capitals. A word of one syllable may fall on the beat or off it, apart from
# "a", "an" and "the".
a a-BOUT AB-so-lute a-DIEU ad-VICE a-GAIN a-GO AIR-borne a-JAR a-LERT AL-i-bi AL-ice all AL-most
AL-so AL-ways am am-ster-DAM an and a-NOTH-er AP-pe-tite AP-ple AP-ples are ark a-ROUND ar-RIVED as
ask asked at aunt AUNT-ie AUNT-ie's AU-to-crat a-WAY
BA-ba's BA-by back bag BAG-shaw bake bar based BASK-ing bat ba-ZAAR be be-COME been be-FORE be-GINS
be-GUN BE-ing be-LIEVE be-NEATH BENT-ley BER-ries BER-ry BET-ter big bit bite black BLACK-birds
blame BLIS-ter blocked blow blue BLUE-bot-tle boot BOS-ton both BOT-tle BOT-tled bour-geoi-SIE brain
brat bread brew BRIEF-ly bri-GADE bright BRIT-ish BROL-ly broom brought brown brush build BUILD-ing
built bulb bum bun burnt burst bus BUSI-ness but BUT-tered by
CAD-dy call came cam-PAIGN can can't CAN-dle's cane ca-NOE car card CAR-pet case cat ca-TAS-tro-phe
catch cats CAUL-dron CAV-i-ar ceased cha-BLIS chain cham-PAGNE CHARM-ing chat CHAUF-feur cheap
checked cheers CHESH-ire chests CHI-na choo chow CHRIST-mas CHUFF-er chum ci-GAR claims clam clause
cloud clouds clown cold come COM-mon com-PLAIN could COULD-n't count cram cra-VAT cream cream's crew
CRICK-et cried crossed CRUM-pet CRUST-ed cry cup CUS-tard
DAI-ly DAM-son dark DARK-ness days de dead deal DEAL-er dear de-BRIS de-GREE DEL-hi de-LIGHT
des-SERT did DID-n't dim dine dis-ap-POINT-ing dis-CUSS dis-DAIN dis-GUST dis-TRACT-ed DIV-ing do
dodged does dogs don don't door dose DOUGH-nut's down DOWN-ward dread DREAD-ful dream drenched drew
drink DRIP-ping drips drives drop DROP-lets DROWN-ing dry dumb dun-BLANE dun-DEE dust DY-na-mite
earl earned earth's ease EAS-i-er EAS-y eat EIN-stein's EMP-ty end ends EN-e-my e-NOR-mous
en-ter-TAIN E-ven EV-ery EV-i-dent ex-AM ex-CLUD-ed ex-CUSE ex-PLAIN eye
faced FAHR-en-heit fairs falls FA-mous far fat FA-tal fear fed fee feed feet fell fight FILL-ings
fine fire first flan FLAP-ping flask flat flaw flea's fled flew flight fly FLY-trap foe FOOT-prints
for ford FORE-cast for-GIVE FOR-ty fought found four free fright from front fruit fry full fur fuss
GAR-age gene GEN-e-sis GEN-tle get GET-ting GIN-ger gives GLOW-ing glum gnat go goes gone goo good
got gram grand GRA-vy great green grey grinned grog GRUM-ble guest gui-TAR gum gummed
ha HAB-i-tat had hair hairs half ham HARD-ly has hat hate have HAVE-n't he he'd he's head hear heard
HEAV-en's hedge height her here here's high hill him hip his hit ho hold home HONK-ing hopes horn
HOR-ner HORSE-less hot house how hum HUM-ble hunch HUN-dred HUN-gry
i i'd i'll i'm i've ice if in in-CLINED in-FUSED in-SIDE in-SPECT-ed in-SUR-ance IN-to IN-ward is it
it's its
jack jam ja-MAI-ca jam-bo-REE jane jars jaw join juice just
ka-ZOO keep KEEP-er's keeps KEL-ly kept KET-tle's key KID-ney kill kind knack knee knees knew knocks
know
LA-dy-bird lamb lane las-SO last late LA-ter leaf LEAK-ing leaves left LEG-ged legs let LID-ded lie
lift light like lined LIQ-uid lit LIT-tle live lives LIV-ing lock long look looked looks lord lord's
lost lot love loved LOVE-ly lunch
MAD-am made main MAIN-ly MA-jor make marks MAR-ma-lade mat me meant me-DIC-i-nal meet MEET-ing mein
MEL-ton men met mew might milk mince MINCE-meat miss MISS-ing MIS-ter mite mixed mob more MORN-ing
most MOST-ly moth MO-tor MOV-ie MOW-bray MR-s much mum MUR-dered MUR-mured must MUST-n't my
NAP-kin NAS-ty NA-vy NEAR-ly neck need NEIGH-bour's NEV-er nice NICE-ly nigh night nights nine nip
no none not NOTH-ing now numb
OC-cu OC-cu-pied of off oh old on once one ON-ly ooh or OR-chard ought out out-SIDE own
packed pale pam pa-PA parched PAR-don parked passed PAS-try path paused PED-i-gree peep PER-fect
PER-fect-ly per-HAPS PET-rol phew phrase PIC-nic pie PIM-lott PIN-stripe pint PI-rate PI-rate's
place plain planned plant play played please plum plums PLU-to-crat POL-i-cy poor pork pot
pot-pour-RI pour POUR-ing pram prat PRE-mi-ums pre-OC-cu-pied pre-SERVES PRET-ty pride proud
PUD-ding's PURR-ing purrs pur-SUE put py-JA-mas
quart quiche QUI-et quite
RAC-ing rain RAI-sin rank RASP-berry rat RATH-er read REAL-ly re-CITE REC-ord red re-MIND re-NOWNED
re-PLY RES-er-voir re-STRAINT re-VERSE rhyme rhymes right road ROAD-side rode rolled roof roofed
room roots round ROV-ing rows rude rum run runs
said SAIL-or sam same SAM-o-var sat saw say says scam scared scarf scat scone scones scum sea see
seemed seems seine set SEV-en SHAD-ow's shall sham shan't she she'd she's sheer SHEP-herd
SHEP-herd's shoe shook short should showed shrub shy sigh sighed sight sill SIM-ply sing SING-ing
sipped sit site six skid sky slam sleeps slice SLIGHT-ly slum small smeared smile smiled so soaked
SO-fa sold some SOME-one's SOME-thing sort spa spain spam spare speed spied SPILL-ing SPLEN-did
spoon spot spots spread sprite squashed stand star start starts stay stayed steak steal steam
stepped stew stewed STICK-y still stood stopped straight strike stripes stuck sty SUBT-ly such
SUD-den SUG-ar SUG-ared sun SUN-day su-PERB sup-PLY swam sway sweet SWEET-ly swing switch swum
take TAK-en takes tall tank tar tart tea tease teeth TEL-e-gram than thank that that's the them then
there there's THER-mo-stat these they they'd they're they've things think this those though thought
three through thumb tie tight time times tin TI-ny to toast to-DAY toed tongue's too took top tot
touch tower TRAF-fic TRAF-fic's train tram TREA-cle tree trick TRI-fle TROU-ble TRUM-pet try tsar
TUES-day tum TUN-nel turn twice
UN-cle up up-HOL-stered up-ON upped
vain VER-ti-cal VER-y vroom
WAIT-ing walk walked wall wants warm was wasp wasps WA-ter WA-ter's we we're we've wears
WEATH-er-vane well went were wet what what's wheels when where where's while WHISK-ered white who
why wide will win WIND-ed WIND-screen winged wings wiped wish witch with with-DRAW-al with-DREW
won't WOOL-ly word work would
ya-HOO yam yes yo you you'll you're you've your yum
