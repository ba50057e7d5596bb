# How each word in the verse is said, in a southern English accent. Hyphens divide the syllables, and
# the main stress is in capitals. A word of one syllable may fall on the beat or off it, apart from
# "a", "an" and "the".
a a-BOUT a-DIEU a-GAIN a-GO a-LERT all am and AP-ple are a-ROUND ar-RIVED as asked at a-WAY
back BAG-shaw BASK-ing be be-GUN BE-ing be-LIEVE be-NEATH black BLIS-ter blow blue BLUE-bot-tle
BOS-ton both bour-geoi-SIE brew bri-GADE BRIT-ish brown bun burnt BUSI-ness but by
CAD-dy call came can ceased cha-BLIS checked chests CHI-na claims clause cold come could count cream
crew cried cup
dead deal dear de-BRIS de-GREE DEL-hi des-SERT did dine dis-GUST do don't down dread DREAD-ful dream
drew drink drop dun-DEE dust
earl ease end EN-e-my E-ven EV-i-dent ex-CLUD-ed
faced FA-tal fee feet fire first flaw fled flew fly FLY-trap for fought found free fright from front
fuss
goes gone got GRA-vy grey guest
had hair half have HAVE-n't he he'd he's head heard hedge her here hill him his home house how hunch
HUN-dred
i i'd i'll i've in in-CLINED in-FUSED in-SIDE in-SPECT-ed in-SUR-ance IN-ward is it it's its
jaw just
keep kept KET-tle's key kill kind knack knee knees knew know
LA-dy-bird LA-ter leaf leaves let like LIT-tle long look looked lord lost love LOVE-ly lunch
MAD-am made MA-jor make me meet men might milk MIS-ter mob more MORN-ing MR-s MUR-mured must
MUST-n't my
NAP-kin NAS-ty NEAR-ly NEV-er night nine no none not NOTH-ing now
of on once one ON-ly or out
pale parched passed path paused PED-i-gree PER-fect-ly PIC-nic PIM-lott PIN-stripe place planned
plant played please POL-i-cy pot pot-pour-RI pour PRE-mi-ums pride put
quite
rank read REAL-ly REC-ord red rhyme rhymes rolled rows rude
said same sat saw say scone scones sea see seems set SEV-en shall shan't she she'd she's shook shrub
sighed SIM-ply sipped sit six small smile smiled so some sort SPILL-ing SPLEN-did spots spread stand
stay stayed steal steam stepped stewed stood stopped straight stripes SUBT-ly SUD-den SUG-ar
SUG-ared sun SUN-day sweet SWEET-ly
tank tea tease teeth thank that the there there's thought three time times tin to to-DAY took tree
TRI-fle twice
up up-ON upped
VER-y
walked wall warm was wasp WA-ter we well went what what's where where's while who wide will win
wiped wish with with-DRAW-al with-DREW word work would
you you're your
