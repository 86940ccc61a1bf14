AAH ABS ACE ACT ADD ADO ADS AFT AGE AGO AHA AID AIL AIM AIR ALE ALL ALP ALT AMP AND ANT ANY APE
APP APT ARC ARE ARK ARM ART ASH ASK ASP ATE AUK AWE AWL AWN AXE AYE
BAA BAD BAG BAH BAM BAN BAR BAT BAY BED BEE BEG BET BIB BID BIG BIN BIO BIT BOA BOB BOD BOG BOO
BOP BOT BOW BOX BOY BRA BRO BUD BUG BUM BUN BUR BUS BUT BUY BYE
CAB CAD CAM CAN CAP CAR CAT CAW CHI COB COD COG COL CON COO COP COS COT COW COX COY CRY CUB CUD
CUE CUP CUR CUT
DAB DAD DAL DAM DAY DEN DEW DID DIE DIG DIM DIN DIP DOC DOE DOG DON DOT DRY DUB DUD DUE DUG DUH
DUN DUO DYE
EAR EAT EBB ECO EEK EEL EGG EGO EKE ELF ELK ELL ELM EMO EMU END EON ERA ERE ERG ERR ETA EVE EWE
EYE
FAB FAD FAN FAR FAT FAX FED FEE FEN FEW FEY FEZ FIB FIE FIG FIN FIR FIT FIX FLU FLY FOB FOE FOG
FOP FOR FOX FRO FRY FUN FUR
GAB GAD GAG GAL GAP GAR GAS GAY GEE GEL GEM GET GIG GIN GNU GOB GOD GOO GOT GUM GUN GUT GUY GYM
HAD HAG HAH HAM HAP HAS HAT HAW HAY HEM HEN HER HEW HEX HEY HID HIE HIM HIP HIS HIT HMM HOB HOD
HOE HOG HOP HOT HOW HUB HUE HUG HUH HUM HUT
ICE ICK ICY IDS IFS ILK ILL IMP INK INN INS ION IRE IRK ISM ITS IVY
JAB JAG JAM JAR JAW JAY JET JIB JIG JOB JOG JOT JOY JUG JUT
KEG KEN KEY KID KIN KIP KIT KOI
LAB LAD LAG LAM LAP LAV LAW LAX LAY LEA LED LEE LEG LEI LET LIB LID LIE LIP LIT LOB LOG LOO LOP
LOT LOW LOX LUG LUX LYE
MAC MAD MAN MAP MAR MAT MAW MAX MAY MEG MEH MEN MET MEW MIC MID MIL MIX MOB MOD MOM MOO MOP MOW
MUD MUG MUM
NAB NAG NAH NAN NAP NAY NEE NET NEW NIB NIL NIP NIT NIX NOD NOR NOT NOW NTH NUB NUN NUT
OAF OAK OAR OAT OBI ODD ODE OFF OFT OHM OHO OIL OLD OLE ONE OOF OOH OPS OPT ORB ORC ORE OUR OUT
OVA OWE OWL OWN
PAD PAL PAN PAP PAR PAT PAW PAY PEA PEC PEE PEG PEN PEP PER PET PEW PHI PIC PIE PIG PIN PIP PIT
PIX PLY POD POI POO POP POT POW POX PRO PRY PSI PUB PUG PUN PUP PUS PUT
QUA
RAD RAG RAH RAM RAN RAP RAT RAW RAY REC RED REF REM REP REV RHO RIB RID RIG RIM RIP ROB ROC ROD
ROE ROT ROW RUB RUE RUG RUM RUN RUT RYE
SAC SAD SAG SAP SAT SAW SAX SAY SEA SEC SEE SET SEW SEX SHE SHY SIC SIM SIN SIP SIR SIS SIT SIX
SKA SKI SKY SLY SOB SOD SOL SON SOP SOT SOW SOY SPA SPY STY SUB SUE SUM SUN SUP
TAB TAD TAG TAM TAN TAP TAR TAT TAU TAX TEA TEE TEN THE THO THY TIC TIE TIL TIN TIP TOE TOG TOM
TON TOO TOP TOR TOT TOW TOY TRY TUB TUG TUN TUT TUX TWO
UGH UKE UMM UMP UPS URN USE
VAN VAT VEG VET VEX VIA VIE VIM VOW
WAD WAG WAN WAR WAS WAX WAY WEB WED WEE WEN WET WHO WHY WIG WIN WIT WIZ WOE WOK WON WOO WOW WRY
YAK YAM YAP YAW YAY YEA YEN YEP YES YET YEW YIN YIP YON YOU YUK YUM YUP
ZAG ZAP ZED ZEN ZIG ZIP ZIT ZOO
