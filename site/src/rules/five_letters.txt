ABACK ABASE ABATE ABBEY ABBOT ABETS ABHOR ABIDE ABLED ABLER ABODE ABORT ABOUT ABOVE ABUSE ABUTS
ABUZZ ABYSS ACHED ACHES ACIDS ACORN ACRES ACRID ACTED ACTOR ACUTE ADAGE ADAPT ADDED ADDER ADDLE
ADEPT ADIEU ADIOS ADMIN ADMIT ADOBE ADOPT ADORE ADORN ADULT AEGIS AFFIX AFIRE AFOOT AFOUL AFTER
AGAIN AGAPE AGATE AGAVE AGENT AGILE AGING AGLOW AGONY AGREE AHEAD AIDED AIDES AILED AIMED AIOLI
AIRED AISLE ALARM ALBUM ALDER ALERT ALGAE ALGAL ALIAS ALIBI ALIEN ALIGN ALIKE ALIVE ALLAY ALLEY
ALLOT ALLOW ALLOY ALOES ALOFT ALOHA ALONE ALONG ALOOF ALOUD ALPHA ALTAR ALTER ALTOS AMASS AMAZE
AMBER AMBIT AMBLE AMEND AMENS AMIGO AMINO AMISS AMITY AMONG AMOUR AMPLE AMPLY AMUSE ANGEL ANGER
ANGLE ANGRY ANGST ANIME ANION ANISE ANKLE ANNEX ANNOY ANNUL ANODE ANTED ANTES ANTIC ANTSY ANVIL
AORTA APACE APART APHID APING APNEA APPLE APPLY APRON APTLY AQUAS ARBOR ARCED ARDOR AREAS ARENA
ARGON ARGOT ARGUE ARIAS ARISE ARMED ARMOR AROMA AROSE ARRAY ARROW ARSON ARTSY ASCOT ASHEN ASHES
ASIDE ASKED ASKEW ASPEN ASPIC ASSAY ASSET ASTER ASTIR ATLAS ATOLL ATOMS ATONE ATRIA ATTIC AUDIO
AUDIT AUGER AUGHT AUGUR AUNTS AUNTY AURAL AURAS AUTOS AVAIL AVAST AVERT AVIAN AVOID AVOWS AWAIT
AWAKE AWARD AWARE AWASH AWFUL AWOKE AXIAL AXING AXIOM AXLES AXONS AZURE
BABEL BABES BACKS BACON BADGE BADLY BAGEL BAGGY BAILS BAITS BAIZE BAKED BAKER BAKES BALED BALER
BALES BALKS BALLS BALMS BALMY BALSA BANAL BANDS BANDY BANES BANGS BANJO BANKS BARBS BARDS BARED
BARER BARES BARGE BARKS BARMY BARNS BARON BASAL BASED BASER BASES BASIC BASIL BASIN BASIS BASKS
BASTE BATCH BATED BATHE BATHS BATIK BATON BATTY BAWDY BAWLS BAYED BAYOU BEACH BEADS BEADY BEAKS
BEAMS BEANS BEARD BEARS BEAST BEATS BEAUT BEBOP BEECH BEEFS BEEFY BEEPS BEERS BEERY BEETS BEFIT
BEGAN BEGAT BEGET BEGIN BEGUN BEIGE BEING BELAY BELCH BELIE BELLE BELLS BELLY BELOW BELTS BENCH
BENDS BENDY BERET BERGS BERRY BERTH BERYL BESET BESOM BESTS BETAS BETEL BEVEL BEZEL BIBLE BICEP
BIDDY BIDED BIDES BIDET BIGHT BIGOT BIJOU BIKED BIKER BIKES BILGE BILKS BILLS BILLY BINDS BINGE
BINGO BIOME BIPED BIRCH BIRDS BIRTH BISON BITER BITES BITTY BLABS BLACK BLADE BLAME BLAND BLANK
BLARE BLASE BLAST BLAZE BLEAK BLEAT BLEED BLEEP BLEND BLESS BLEST BLIMP BLIND BLING BLINK BLIPS
BLISS BLITZ BLOAT BLOBS BLOCK BLOCS BLOGS BLOKE BLOND BLOOD BLOOM BLOTS BLOWN BLOWS BLUER BLUES
BLUFF BLUNT BLURB BLURS BLURT BLUSH BOARD BOARS BOAST BOATS BOBBY BODED BODES BOGEY BOGGY BOGIE
BOGUS BOILS BOLES BOLLS BOLTS BOMBS BONDS BONED BONES BONGO BONKS BONNY BONUS BOOBY BOOED BOOKS
BOOMS BOONS BOORS BOOST BOOTH BOOTS BOOTY BOOZE BOOZY BORAX BORED BORER BORES BORNE BORON BOSOM
BOSON BOSSY BOSUN BOTCH BOUGH BOULE BOUND BOUTS BOWED BOWEL BOWER BOWLS BOXED BOXER BOXES BRACE
BRAGS BRAID BRAIN BRAKE BRAND BRASH BRASS BRATS BRAVE BRAVO BRAWL BRAWN BRAYS BREAD BREAK BREAM
BREED BREWS BRIAR BRIBE BRICK BRIDE BRIEF BRIER BRIGS BRIMS BRINE BRING BRINK BRINY BRISK BROAD
BROIL BROKE BROOD BROOK BROOM BROTH BROWN BROWS BRUNT BRUSH BRUTE BUCKS BUDDY BUDGE BUFFS BUGGY
BUGLE BUILD BUILT BULBS BULGE BULGY BULKS BULKY BULLS BULLY BUMPS BUMPY BUNCH BUNGS BUNKS BUNNY
BUNTS BUOYS BURLY BURNS BURNT BURPS BURRO BURRS BURST BUSED BUSES BUSHY BUSKS BUSTS BUTTE BUTTS
BUXOM BUYER BYLAW BYTES BYWAY
CABAL CABBY CABIN CABLE CACAO CACHE CACTI CADDY CADET CADGE CADRE CAFES CAGED CAGES CAGEY CAIRN
CAKED CAKES CALLS CALMS CALVE CALYX CAMEL CAMEO CAMPS CAMPY CANAL CANDY CANED CANES CANNY CANOE
CANON CANTO CANTS CAPED CAPER CAPES CAPON CARAT CARBS CARDS CARED CARER CARES CARET CARGO CAROB
CAROL CARPS CARRY CARTS CARVE CASED CASES CASKS CASTE CASTS CATCH CATER CATTY CAULK CAUSE CAVED
CAVER CAVES CAVIL CAWED CEASE CEDAR CEDED CEDES CELLO CELLS CENTS CHAFE CHAFF CHAIN CHAIR CHALK
CHAMP CHANT CHAOS CHAPS CHARD CHARM CHARS CHART CHARY CHASE CHASM CHATS CHEAP CHEAT CHECK CHEEK
CHEEP CHEER CHEFS CHESS CHEST CHEWS CHEWY CHICK CHIDE CHIEF CHILD CHILI CHILL CHIME CHIMP CHINA
CHINS CHIPS CHIRP CHITS CHIVE CHOCK CHOIR CHOKE CHOMP CHOPS CHORD CHORE CHOSE CHOWS CHUCK CHUGS
CHUMP CHUMS CHUNK CHURL CHURN CHUTE CIDER CIGAR CINCH CIRCA CITED CITES CIVET CIVIC CIVIL CLACK
CLAIM CLAMP CLAMS CLANG CLANK CLANS CLAPS CLASH CLASP CLASS CLAWS CLAYS CLEAN CLEAR CLEAT CLEFS
CLEFT CLERK CLICK CLIFF CLIMB CLIME CLING CLINK CLIPS CLOAK CLOCK CLODS CLOGS CLOMP CLONE CLOPS
CLOSE CLOTH CLOTS CLOUD CLOUT CLOVE CLOWN CLOYS CLUBS CLUCK CLUED CLUES CLUMP CLUNG CLUNK COACH
COALS COAST COATI COATS COBRA COCKY COCOA CODAS CODED CODER CODES CODEX COIFS COILS COINS COKES
COLAS COLDS COLIC COLON COLOR COLTS COMAS COMBO COMBS COMES COMET COMFY COMIC COMMA CONCH CONDO
CONED CONES CONGA CONIC CONKS COOED COOKS COOLS COOPS COOTS COPED COPES COPSE CORAL CORDS CORED
CORER CORES CORGI CORKS CORMS CORNS CORNY CORPS COSTS COUCH COUGH COULD COUNT COUPE COUPS COURT
COVEN COVER COVES COVET COVEY COWED COWER COWLS COYLY CRABS CRACK CRAFT CRAGS CRAMP CRAMS CRANE
CRANK CRASH CRASS CRATE CRAVE CRAWL CRAZE CRAZY CREAK CREAM CREDO CREED CREEK CREEL CREEP CREME
CREPE CREPT CRESS CREST CREWS CRIBS CRICK CRIED CRIER CRIES CRIME CRIMP CRISP CROAK CROCK CRONE
CRONY CROOK CROON CROPS CROSS CROUP CROWD CROWN CROWS CRUDE CRUEL CRUET CRUMB CRUSH CRUST CRYPT
CUBBY CUBED CUBES CUBIC CUBIT CUFFS CULLS CULTS CUMIN CUPID CURBS CURDS CURED CURES CURIO CURLS
CURLY CURRY CURSE CURVE CURVY CUSHY CUSPS CUTER CUTIE CYBER CYCLE CYNIC CYSTS CZARS
DADDY DAFFY DAILY DAIRY DAISY DALES DALLY DAMES DAMPS DANCE DANDY DARED DARES DARNS DARTS DATED
DATES DATUM DAUBS DAUNT DAWNS DAZED DAZES DEALS DEALT DEANS DEARS DEATH DEBAR DEBIT DEBTS DEBUG
DEBUT DECAF DECAL DECAY DECKS DECOR DECOY DECRY DEEDS DEEMS DEEPS DEFER DEFOG DEIFY DEIGN DEITY
DELAY DELIS DELLS DELTA DELVE DEMON DEMOS DEMUR DENIM DENSE DENTS DEPOT DEPTH DERBY DESKS DETER
DETOX DEUCE DEVIL DIALS DIARY DICED DICES DICEY DIETS DIGIT DIKES DIMES DIMLY DINAR DINED DINER
DINES DINGO DINGS DINGY DINKY DIODE DIPPY DIRGE DIRKS DIRTY DISCO DISCS DISKS DITCH DITTO DITTY
DIVAN DIVAS DIVED DIVER DIVES DIVOT DIVVY DIZZY DOCKS DODGE DODGY DODOS DOERS DOFFS DOGGY DOGMA
DOILY DOING DOLED DOLES DOLLS DOLLY DOLTS DOMED DOMES DONOR DONUT DOOMS DOORS DOOZY DOPED DOPES
DOPEY DORKS DORKY DORMS DOSED DOSES DOTED DOTES DOTTY DOUBT DOUGH DOUSE DOVES DOWDY DOWEL DOWNS
DOWNY DOWRY DOWSE DOYEN DOZED DOZEN DOZES DRAFT DRAGS DRAIN DRAKE DRAMA DRAMS DRANK DRAPE DRAWL
DRAWN DRAWS DRAYS DREAD DREAM DREGS DRESS DRIED DRIER DRIES DRIFT DRILL DRILY DRINK DRIPS DRIVE
DROID DROLL DRONE DROOL DROOP DROPS DROSS DROVE DROWN DRUBS DRUGS DRUID DRUMS DRUNK DRYAD DRYER
DRYLY DUCAL DUCAT DUCHY DUCKS DUCTS DUDES DUELS DUETS DUKES DULLS DULLY DUMMY DUMPS DUMPY DUNCE
DUNES DUNKS DUPED DUPES DUSKY DUSTS DUSTY DUVET DWARF DWEEB DWELL DWELT DYERS DYING
EAGER EAGLE EARED EARLS EARLY EARNS EARTH EASED EASEL EASES EATEN EATER EAVES EBBED EBONY ECLAT
EDEMA EDGED EDGER EDGES EDICT EDIFY EDITS EERIE EGGED EGRET EIDER EIGHT EJECT EKING ELAND ELATE
ELBOW ELDER ELECT ELEGY ELFIN ELIDE ELITE ELOPE ELUDE ELVES EMAIL EMBED EMBER EMCEE EMEND EMERY
EMIRS EMITS EMOJI EMOTE EMPTY ENACT ENDED ENDOW ENEMY ENJOY ENNUI ENSUE ENTER ENTRY ENVOY EPICS
EPOCH EPOXY EQUAL EQUIP ERASE ERECT ERODE ERRED ERROR ERUPT ESSAY ESTER ETHER ETHIC ETHOS ETUDE
EUROS EVADE EVENS EVENT EVERY EVICT EVILS EVOKE EXACT EXALT EXAMS EXCEL EXERT EXILE EXIST EXITS
EXPAT EXPEL EXTOL EXTRA EXUDE EXULT EYING EYRIE
FABLE FACED FACES FACET FACTS FADED FADES FAILS FAINT FAIRS FAIRY FAITH FAKED FAKER FAKES FAKIR
FALLS FALSE FAMED FANCY FANGS FARCE FARED FARES FARMS FASTS FATAL FATED FATES FATTY FAULT FAUNA
FAUNS FAVOR FAWNS FAXED FAXES FAZED FAZES FEARS FEAST FEATS FEEDS FEELS FEIGN FEINT FELLA FELLS
FELON FELTS FEMUR FENCE FENDS FERAL FERNS FERNY FERRY FETAL FETCH FETED FETES FETID FETUS FEUDS
FEVER FEWER FIBER FIBRE FICUS FIEFS FIELD FIEND FIERY FIFES FIFTH FIFTY FIGHT FILCH FILED FILER
FILES FILET FILLS FILLY FILMS FILMY FILTH FINAL FINCH FINDS FINED FINER FINES FIRED FIRES FIRMS
FIRST FIRTH FISHY FISTS FIVER FIVES FIXED FIXER FIXES FIZZY FJORD FLACK FLAGS FLAIL FLAIR FLAKE
FLAKY FLAME FLANK FLANS FLAPS FLARE FLASH FLASK FLATS FLAWS FLAYS FLEAS FLECK FLEES FLEET FLESH
FLICK FLIER FLIES FLING FLINT FLIPS FLIRT FLITS FLOAT FLOCK FLOES FLOGS FLOOD FLOOR FLOPS FLORA
FLOSS FLOUR FLOUT FLOWN FLOWS FLUBS FLUES FLUFF FLUID FLUKE FLUME FLUNG FLUNK FLUSH FLUTE FLYBY
FLYER FOALS FOAMS FOAMY FOCAL FOCUS FOGGY FOILS FOIST FOLDS FOLIO FOLKS FOLLY FONTS FOODS FOOLS
FOOTS FORAY FORCE FORDS FORGE FORGO FORKS FORMS FORTE FORTH FORTS FORTY FORUM FOULS FOUND FOUNT
FOURS FOWLS FOXED FOXES FOYER FRAIL FRAME FRANC FRANK FRAUD FRAYS FREAK FREED FREER FREES FRESH
FRETS FRIAR FRIED FRIES FRILL FRISK FRITZ FRIZZ FROCK FROGS FROND FRONT FROST FROTH FROWN FROZE
FRUIT FRUMP FRYER FUDGE FUELS FUGUE FULLY FUMED FUMES FUNDS FUNGI FUNKS FUNKY FUNNY FURLS FUROR
FURRY FURZE FUSED FUSES FUSSY FUSTY FUTON FUZZY
GABLE GAFFE GAILY GAINS GAITS GALAS GALES GALLS GAMED GAMER GAMES GAMMA GAMUT GANGS GAPED GAPES
GARBS GASES GASPS GASSY GATED GATES GATOR GAUDY GAUGE GAUNT GAUZE GAUZY GAVEL GAWKS GAWKY GAZED
GAZER GAZES GEARS GECKO GEEKS GEEKY GEESE GENES GENIE GENRE GENTS GENUS GEODE GERMS GETUP GHOST
GHOUL GIANT GIBES GIDDY GIFTS GILDS GILLS GIRDS GIRLS GIRLY GIRTH GISTS GIVEN GIVER GIVES GIZMO
GLADE GLAND GLARE GLASS GLAZE GLEAM GLEAN GLENS GLIDE GLINT GLITZ GLOAT GLOBE GLOBS GLOOM GLOOP
GLORY GLOSS GLOVE GLOWS GLUED GLUES GLUEY GLUGS GLUTS GLYPH GNARL GNASH GNATS GNAWS GNOME GOADS
GOALS GOATS GODLY GOFER GOING GOLDS GOLEM GOLFS GOLLY GONER GONGS GONNA GOODS GOODY GOOEY GOOFS
GOOFY GOONS GOOSE GORED GORES GORGE GORSE GOTTA GOUGE GOURD GOWNS GRABS GRACE GRADE GRADS GRAFT
GRAIL GRAIN GRAMS GRAND GRANT GRAPE GRAPH GRASP GRASS GRATE GRAVE GRAVY GRAYS GRAZE GREAT GREBE
GREED GREEN GREET GREYS GRIDS GRIEF GRIFT GRILL GRIME GRIMY GRIND GRINS GRIPE GRIPS GRIST GRITS
GROAN GROAT GROIN GROOM GROPE GROSS GROUP GROUT GROVE GROWL GROWN GROWS GRUBS GRUEL GRUFF GRUMP
GRUNT GUANO GUARD GUAVA GUESS GUEST GUIDE GUILD GUILE GUILT GUISE GULCH GULFS GULLS GULLY GULPS
GUMBO GUMMY GUPPY GURUS GUSHY GUSTO GUSTS GUSTY GUTSY
HABIT HACKS HAIKU HAILS HAIRS HAIRY HALAL HALLS HALOS HALTS HALVE HAMMY HANDS HANDY HANGS HANKS
HANKY HAPPY HARDY HAREM HARES HARKS HARMS HARPS HARPY HARRY HARSH HARTS HASPS HASTE HASTY HATCH
HATED HATER HATES HAULS HAUNT HAVEN HAVES HAVOC HAWKS HAZED HAZEL HAZES HEADS HEADY HEALS HEAPS
HEARD HEARS HEART HEATH HEATS HEAVE HEAVY HEDGE HEEDS HEELS HEFTS HEFTY HEIRS HEIST HELIX HELLO
HELMS HELPS HENCE HENNA HERBS HERDS HERON HERTZ HEWED HEWER HEXED HEXES HIDER HIDES HIGHS HIKED
HIKER HIKES HILLS HILLY HILTS HINDS HINGE HINTS HIPPO HIPPY HIRED HIRES HITCH HIVES HOARD HOARY
HOBBY HOBOS HOCKS HOIST HOKEY HOKUM HOLDS HOLED HOLES HOLEY HOLLY HOMED HOMER HOMES HOMEY HONED
HONES HONEY HONKS HONOR HOODS HOOEY HOOFS HOOKS HOOKY HOOPS HOOTS HOPED HOPES HORDE HORNS HORSE
HOSED HOSES HOSTS HOTEL HOTLY HOUND HOURS HOUSE HOVEL HOVER HOWDY HOWLS HUBBY HUFFS HUFFY HULKS
HULLS HUMAN HUMID HUMOR HUMPH HUMPS HUMUS HUNCH HUNKS HUNKY HUNTS HURLS HURRY HURTS HUSKS HUSKY
HUTCH HYDRA HYDRO HYENA HYMNS HYPED HYPER HYPES
ICIER ICILY ICING ICONS IDEAL IDEAS IDIOM IDIOT IDLED IDLER IDLES IDOLS IDYLL IGLOO IMAGE IMBUE
IMPEL IMPLY INANE INAPT INBOX INCUR INDEX INDIE INEPT INERT INFER INGOT INKED INLAY INLET INNER
INPUT INSET INTER INTRO INURE IONIC IOTAS IRATE IRKED IRONS IRONY ISLES ISLET ISSUE ITCHY ITEMS
IVIED IVIES IVORY
JACKS JADED JADES JAILS JAMBS JAMMY JAPES JAUNT JAWED JAZZY JEANS JEEPS JEERS JELLS JELLY JERKS
JERKY JESTS JETTY JEWEL JIBED JIBES JIFFY JILTS JIMMY JINKS JIVED JIVES JOCKS JOINS JOINT JOIST
JOKED JOKER JOKES JOKEY JOLLY JOLTS JOULE JOUST JOWLS JOWLY JUDGE JUICE JUICY JULEP JUMBO JUMPS
JUMPY JUNKS JUNKY JUNTA JUROR
KABOB KAPOK KAPPA KAPUT KARAT KARMA KAYAK KAZOO KEBAB KEELS KEENS KEEPS KELPS KERBS KETCH KEYED
KHAKI KICKS KIDDO KILLS KILNS KILOS KILTS KINDA KINDS KINGS KINKS KINKY KIOSK KITES KITTY KIWIS
KLUTZ KNACK KNAVE KNEAD KNEED KNEEL KNEES KNELL KNELT KNIFE KNITS KNOBS KNOCK KNOLL KNOTS KNOWN
KNOWS KOALA KOOKY KRILL KUDOS KUDZU
LABEL LABOR LACED LACES LACKS LADED LADEN LADLE LAGER LAIRS LAITY LAKES LAMBS LAMED LAMPS LANCE
LANDS LANES LANKY LAPEL LAPSE LARCH LARDS LARGE LARGO LARKS LARVA LASER LASSO LASTS LATCH LATER
LATEX LATHE LATHS LATTE LAUDS LAUGH LAWNS LAXLY LAYER LAYUP LAZED LAZES LEACH LEADS LEAFS LEAFY
LEAKS LEAKY LEANS LEANT LEAPS LEAPT LEARN LEASE LEASH LEAST LEAVE LEDGE LEECH LEEKS LEERS LEERY
LEFTS LEFTY LEGAL LEGGY LEGIT LEMMA LEMON LEMUR LENDS LEPER LETUP LEVEE LEVEL LEVER LIARS LIBEL
LICKS LIEGE LIENS LIFER LIFTS LIGHT LIKED LIKEN LIKES LILAC LILTS LIMBO LIMBS LIMES LIMIT LIMOS
LIMPS LINED LINEN LINER LINES LINGO LINKS LIONS LIPID LISPS LISTS LITER LITHE LITRE LIVED LIVEN
LIVER LIVES LIVID LLAMA LOADS LOAFS LOAMS LOAMY LOANS LOATH LOBBY LOBED LOBES LOCAL LOCHS LOCKS
LOCUS LODES LODGE LOFTS LOFTY LOGIC LOGIN LOGOS LOINS LOLLS LOLLY LONER LONGS LOOKS LOOMS LOONS
LOONY LOOPS LOOPY LOOSE LOOTS LOPED LOPES LORDS LORRY LOSER LOSES LOTTO LOTUS LOUSE LOUSY LOUTS
LOVED LOVER LOVES LOWED LOWER LOWLY LOYAL LUCID LUCKS LUCKY LUCRE LULLS LUMEN LUMPS LUMPY LUNAR
LUNCH LUNGE LUNGS LUPIN LUPUS LURCH LURED LURES LURID LURKS LUSTS LUSTY LUTES LYING LYMPH LYRES
LYRIC
MACAW MACES MACHO MACRO MADAM MADLY MAFIA MAGES MAGIC MAGMA MAIDS MAILS MAIMS MAINS MAIZE MAJOR
MAKER MAKES MALES MALLS MALTS MALTY MAMAS MAMBA MAMBO MAMMA MANED MANES MANGA MANGE MANGO MANGY
MANIA MANIC MANLY MANNA MANOR MANSE MAPLE MARCH MARES MARKS MARRY MARSH MARTS MASKS MASON MASTS
MATCH MATED MATES MATEY MATHS MATTE MAULS MAUVE MAVEN MAXED MAXIM MAYBE MAYOR MAZES MEADS MEALS
MEALY MEANS MEANT MEATS MEATY MECCA MEDAL MEDIA MEDIC MEETS MELDS MELEE MELON MELTS MEMES MEMOS
MENDS MENUS MEOWS MERCY MERGE MERIT MERRY MESAS MESSY METAL METED METER METES METRE METRO MEWED
MEWLS MEZZO MICRO MIDGE MIDST MIGHT MIKES MILES MILKS MILKY MILLS MIMED MIMES MIMIC MINCE MINDS
MINED MINER MINES MINIM MINIS MINKS MINOR MINTS MINTY MINUS MIRED MIRES MIRTH MISER MISSY MISTS
MISTY MITER MITES MITRE MITTS MIXED MIXER MIXES MIXUP MOANS MOATS MOCHA MOCKS MODAL MODEL MODEM
MODES MOGUL MOIST MOLAR MOLDS MOLDY MOLES MOLTS MOMMY MONEY MONKS MONTH MOOCH MOODS MOODY MOOED
MOONS MOORS MOOSE MOOTS MOPED MOPES MORAL MORAY MOREL MORES MORPH MOSSY MOTEL MOTES MOTHS MOTIF
MOTOR MOTTO MOULD MOULT MOUND MOUNT MOURN MOUSE MOUSY MOUTH MOVED MOVER MOVES MOVIE MOWED MOWER
MOXIE MUCKS MUCKY MUCUS MUDDY MUFFS MUGGY MULCH MULES MULLS MUMMY MUNCH MURAL MURKY MUSED MUSES
MUSHY MUSIC MUSKY MUSTS MUSTY MUTED MUTES MUTTS MYRRH MYTHS
NABOB NACHO NACRE NADIR NAIAD NAILS NAIVE NAKED NAMED NAMES NANNY NAPES NAPPY NASAL NASTY NATAL
NATTY NAVAL NAVEL NAVES NEARS NECKS NEEDS NEEDY NEIGH NEONS NERDS NERDY NERVE NERVY NESTS NEVER
NEWEL NEWER NEWLY NEWSY NEWTS NEXUS NICER NICHE NICKS NIECE NIFTY NIGHT NINES NINJA NINNY NINTH
NIPPY NIXED NOBLE NOBLY NODAL NODES NOISE NOISY NOMAD NOOKS NOONS NOOSE NORMS NORTH NOSED NOSES
NOSEY NOTCH NOTED NOTES NOUNS NOVAS NOVEL NUDES NUDGE NUKED NUKES NULLS NUMBS NURSE NUTTY NYLON
NYMPH
OAKEN OARED OASES OASIS OATHS OBESE OBEYS OBITS OBOES OCCUR OCEAN OCHER OCHRE OCTAL OCTET ODDER
ODDLY ODIUM ODORS ODOUR OFFAL OFFER OFTEN OGLED OGLES OGRES OILED OILER OINKS OKAPI OKAYS OLDEN
OLDER OLDIE OLIVE OMEGA OMENS OMITS ONION ONSET OOMPH OOZED OOZES OPALS OPENS OPERA OPINE OPIUM
OPTED OPTIC ORALS ORATE ORBIT ORCAS ORDER ORGAN ORIEL OSIER OTHER OTTER OUGHT OUNCE OUSTS OUTDO
OUTED OUTER OUTGO OVALS OVARY OVATE OVENS OVERS OVERT OVINE OVOID OVULE OWING OWLET OWNED OWNER
OXBOW OXIDE OZONE
PACED PACER PACES PACKS PACTS PADDY PADRE PAEAN PAGAN PAGED PAGER PAGES PAILS PAINS PAINT PAIRS
PALED PALER PALES PALLS PALMS PALSY PANDA PANEL PANES PANGS PANIC PANSY PANTS PAPAL PAPAS PAPAW
PAPER PARCH PARED PARES PARKA PARKS PARRY PARSE PARTS PARTY PASSE PASTA PASTE PASTS PASTY PATCH
PATES PATHS PATIO PATSY PATTY PAUSE PAVED PAVER PAVES PAWED PAWNS PAYEE PAYER PEACE PEACH PEAKS
PEAKY PEALS PEARL PEARS PEATS PEATY PECAN PECKS PEDAL PEEKS PEELS PEEPS PEERS PEEVE PELTS PENAL
PENCE PENNE PENNY PEONY PEPPY PERCH PERIL PERKS PERKY PERMS PESKY PESOS PESTO PESTS PETAL PETER
PETTY PHASE PHIAL PHONE PHONY PHOTO PIANO PICKS PICKY PIECE PIERS PIETY PIGGY PIKES PILAF PILED
PILES PILLS PILOT PINCH PINED PINES PINEY PINGS PINKS PINKY PINTO PINTS PINUP PIOUS PIPED PIPER
PIPES PIPIT PIQUE PISTE PITAS PITCH PITHY PITON PIVOT PIXEL PIXIE PIZZA PLACE PLAID PLAIN PLAIT
PLANE PLANK PLANS PLANT PLATE PLAYS PLAZA PLEAD PLEAS PLEAT PLIED PLIES PLODS PLONK PLOPS PLOTS
PLOWS PLOYS PLUCK PLUGS PLUMB PLUME PLUMP PLUMS PLUNK PLUSH POACH PODGY POEMS POESY POETS POINT
POISE POKED POKER POKES POLAR POLED POLES POLIO POLKA POLLS POLYP PONDS POOCH POOLS POPES POPPY
POPUP PORCH PORED PORES PORKY PORTS POSED POSER POSES POSIT POSSE POSTS POTTY POUCH POUND POURS
POUTS POUTY POWER PRAMS PRANK PRATE PRAWN PRAYS PREEN PREPS PRESS PREYS PRICE PRICK PRIDE PRIED
PRIES PRIGS PRIME PRIMP PRINT PRION PRIOR PRISE PRISM PRIVY PRIZE PROBE PRODS PROMO PROMS PRONE
PRONG PROOF PROPS PROSE PROUD PROVE PROWL PROWS PROXY PRUDE PRUNE PSALM PSYCH PUCKS PUDGY PUFFS
PUFFY PULLS PULPS PULPY PULSE PUMAS PUMPS PUNCH PUNKS PUNTS PUPAE PUPIL PUPPY PUREE PURER PURGE
PURLS PURRS PURSE PUSHY PUTTS PUTTY PYLON PYRES
QUACK QUADS QUAFF QUAIL QUAKE QUALM QUARK QUART QUASH QUASI QUAYS QUEEN QUEER QUELL QUERY QUEST
QUEUE QUICK QUIET QUIFF QUILL QUILT QUIPS QUIRE QUIRK QUITE QUITS QUOIT QUOTA QUOTE QUOTH
RABBI RABID RACED RACER RACES RACKS RADAR RADII RADIO RADON RAFTS RAGED RAGES RAIDS RAILS RAINS
RAINY RAISE RAJAH RAKED RAKES RALLY RAMEN RAMPS RANCH RANGE RANGY RANKS RANTS RAPID RARER RASPS
RASPY RATED RATER RATES RATIO RATTY RAVED RAVEL RAVEN RAVER RAVES RAWER RAYON RAZED RAZES RAZOR
REACH REACT READS READY REALM REAMS REAPS REARM REARS REBAR REBEL REBID REBUS REBUT RECAP RECUR
RECUT REDID REDUX REEDS REEDY REEFS REEKS REELS REFER REFIT REGAL REHAB REIGN REINS RELAX RELAY
RELIC RELIT REMIT REMIX RENAL RENDS RENEW RENTS REPAY REPEL REPLY REPOT RERAN RERUN RESET RESIN
RESTS RETCH RETIE RETRO RETRY REUSE REVEL REVUE RHEAS RHEUM RHINO RHYME RICES RICKS RIDER RIDES
RIDGE RIFFS RIFLE RIFTS RIGHT RIGID RIGOR RILED RILES RILLS RINDS RINGS RINKS RINSE RIOTS RIPEN
RIPER RISEN RISER RISES RISKS RISKY RITES RITZY RIVAL RIVEN RIVER RIVET ROACH ROADS ROAMS ROANS
ROARS ROAST ROBED ROBES ROBIN ROBOT ROCKS ROCKY RODEO ROGER ROGUE ROILS ROLES ROLLS ROMAN ROMPS
RONDO ROOFS ROOKS ROOMS ROOMY ROOST ROOTS ROPED ROPES ROSES ROSIN ROTAS ROTOR ROUGE ROUGH ROUND
ROUSE ROUST ROUTE ROUTS ROVED ROVER ROVES ROWAN ROWDY ROWED ROWER ROYAL RUBLE RUDDY RUDER RUFFS
RUGBY RUING RUINS RULED RULER RULES RUMBA RUMMY RUMOR RUMPS RUNES RUNGS RUNIC RUNNY RUNTS RUPEE
RURAL RUSES RUSKS RUSTS RUSTY
SABER SABLE SABRE SACKS SADLY SAFER SAFES SAGAS SAGES SAGGY SAILS SAINT SAKES SALAD SALES SALLY
SALON SALSA SALTS SALTY SALVE SALVO SAMBA SANDS SANDY SANER SAPPY SARIS SASSY SATAY SATED SATES
SATIN SATYR SAUCE SAUCY SAUNA SAUTE SAVED SAVER SAVES SAVOR SAVOY SAVVY SAWED SAXES SCABS SCALD
SCALE SCALP SCALY SCAMP SCAMS SCANS SCANT SCARE SCARF SCARP SCARS SCARY SCENE SCENT SCION SCOFF
SCOLD SCONE SCOOP SCOOT SCOPE SCORE SCORN SCOUR SCOUT SCOWL SCOWS SCRAM SCRAP SCREE SCREW SCRIM
SCRIP SCRUB SCRUM SCUBA SCUDS SCUFF SCULL SEALS SEAMS SEAMY SEARS SEATS SECTS SEDAN SEDGE SEEDS
SEEDY SEEKS SEEMS SEEPS SEERS SEGUE SEINE SEIZE SELLS SEMIS SENDS SENSE SEPAL SEPIA SERFS SERGE
SERIF SERUM SERVE SERVO SETUP SEVEN SEVER SEWED SEWER SEXES SHACK SHADE SHADY SHAFT SHAKE SHAKY
SHALE SHALL SHALT SHAME SHAMS SHANK SHAPE SHARD SHARE SHARK SHARP SHAVE SHAWL SHEAF SHEAR SHEDS
SHEEN SHEEP SHEER SHEET SHEIK SHELF SHELL SHIED SHIES SHIFT SHILL SHIMS SHINE SHINS SHINY SHIPS
SHIRE SHIRK SHIRT SHOAL SHOCK SHOES SHONE SHOOK SHOOS SHOOT SHOPS SHORE SHORN SHORT SHOTS SHOUT
SHOVE SHOWN SHOWS SHOWY SHRED SHREW SHRUB SHRUG SHUCK SHUNS SHUNT SHUSH SHUTS SHYER SHYLY SIDED
SIDES SIDLE SIEGE SIEVE SIFTS SIGHS SIGHT SIGIL SIGMA SIGNS SILKS SILKY SILLS SILLY SILOS SILTS
SILTY SINCE SINES SINEW SINGE SINGS SINKS SINUS SIRED SIREN SIRES SISAL SITAR SITED SITES SIXES
SIXTH SIXTY SIZED SIZES SKATE SKEET SKEIN SKEWS SKIDS SKIED SKIER SKIES SKIFF SKILL SKIMP SKIMS
SKINK SKINS SKIPS SKIRT SKITS SKUAS SKULK SKULL SKUNK SLABS SLACK SLAIN SLAKE SLAMS SLANG SLANT
SLAPS SLASH SLATE SLATS SLAVE SLAYS SLEDS SLEEK SLEEP SLEET SLEPT SLEWS SLICE SLICK SLIDE SLIME
SLIMS SLIMY SLING SLINK SLIPS SLITS SLOBS SLOES SLOGS SLOOP SLOPE SLOPS SLOSH SLOTH SLOTS SLOWS
SLUGS SLUMP SLUMS SLUNG SLUNK SLURP SLURS SLUSH SLYLY SMACK SMALL SMART SMASH SMEAR SMELL SMELT
SMILE SMIRK SMITE SMITH SMOCK SMOGS SMOKE SMOKY SMOTE SNACK SNAFU SNAGS SNAIL SNAKE SNAKY SNAPS
SNARE SNARL SNEAK SNEER SNIDE SNIFF SNIPE SNIPS SNOBS SNOOD SNOOP SNOOT SNORE SNORT SNOUT SNOWS
SNOWY SNUBS SNUCK SNUFF SOAKS SOAPS SOAPY SOARS SOBER SOCKS SODAS SOFAS SOFTY SOGGY SOILS SOLAR
SOLED SOLES SOLID SOLOS SOLVE SONAR SONGS SONIC SONNY SOOTH SOOTY SOPPY SORER SORES SORRY SORTS
SOUGH SOULS SOUND SOUPS SOUPY SOURS SOUSE SOUTH SOWED SOWER SPACE SPADE SPAMS SPANK SPANS SPARE
SPARK SPARS SPASM SPATE SPATS SPAWN SPAYS SPEAK SPEAR SPECK SPECS SPEED SPELL SPELT SPEND SPENT
SPEWS SPICE SPICY SPIED SPIEL SPIES SPIKE SPIKY SPILL SPILT SPINE SPINS SPINY SPIRE SPITE SPITS
SPLAT SPLAY SPLIT SPOIL SPOKE SPOOF SPOOK SPOOL SPOON SPOOR SPORE SPORT SPOTS SPOUT SPRAT SPRAY
SPREE SPRIG SPUDS SPUME SPURN SPURS SPURT SQUAB SQUAD SQUAT SQUIB SQUID STABS STACK STAFF STAGE
STAGS STAID STAIN STAIR STAKE STALE STALK STALL STAMP STAND STANK STARE STARK STARS START STASH
STATE STATS STAVE STAYS STEAD STEAK STEAL STEAM STEED STEEL STEEP STEER STEIN STEMS STENT STEPS
STERN STEWS STICK STIES STIFF STILE STILL STILT STING STINK STINT STIRS STOAT STOCK STOIC STOKE
STOLE STOMP STONE STONY STOOD STOOL STOOP STOPS STORE STORK STORM STORY STOUT STOVE STOWS STRAP
STRAW STRAY STREP STREW STRIP STROP STRUM STRUT STUBS STUCK STUDS STUDY STUFF STUMP STUNG STUNK
STUNS STUNT STYLE SUAVE SUCKS SUDSY SUEDE SUGAR SUING SUITE SUITS SULKS SULKY SULLY SUMAC SUMPS
SUNNY SUNUP SUPER SURER SURFS SURGE SURLY SUSHI SWABS SWAIN SWALE SWAMI SWAMP SWANK SWANS SWAPS
SWARD SWARM SWASH SWATH SWATS SWAYS SWEAR SWEAT SWEDE SWEEP SWEET SWELL SWEPT SWIFT SWIGS SWILL
SWIMS SWINE SWING SWIPE SWIRL SWISH SWOON SWOOP SWORD SWORE SWORN SWUNG SYLPH SYNCS SYNOD SYNTH
SYRUP
TABBY TABLE TABOO TACIT TACKS TACKY TACOS TAFFY TAIGA TAILS TAINT TAKEN TAKER TAKES TALES TALKS
TALLY TALON TAMED TAMER TAMES TAMPS TANGO TANGS TANGY TANKS TANSY TAPAS TAPED TAPER TAPES TAPIR
TARDY TARNS TAROT TARPS TARRY TARTS TASKS TASTE TASTY TATER TATTY TAUNT TAUPE TAWNY TAXED TAXES
TAXIS TEACH TEAKS TEALS TEAMS TEARS TEARY TEASE TEDDY TEEMS TEENS TEENY TEETH TELEX TELLS TELLY
TEMPO TEMPS TEMPT TENDS TENET TENON TENOR TENSE TENTH TENTS TEPEE TEPID TERMS TERNS TERRA TERRY
TERSE TESTS TESTY TEXTS THANE THANK THAWS THEFT THEIR THEME THERE THESE THETA THICK THIEF THIGH
THINE THING THINK THINS THIRD THONG THORN THOSE THREE THREW THROB THROE THROW THRUM THUDS THUGS
THUMB THUMP THYME TIARA TIBIA TICKS TIDAL TIDED TIDES TIERS TIFFS TIGER TIGHT TILDE TILED TILER
TILES TILLS TILTS TIMED TIMER TIMES TIMID TINES TINGE TINNY TINTS TIPSY TIRED TIRES TITAN TITHE
TITLE TIZZY TOADS TOADY TOAST TODAY TODDY TOGAS TOILS TOKEN TOLLS TOMBS TOMES TONAL TONED TONER
TONES TONGS TONIC TONNE TOOLS TOOTH TOOTS TOPAZ TOPIC TOQUE TORCH TORSO TORTE TORUS TOTAL TOTED
TOTEM TOTES TOUCH TOUGH TOURS TOUTS TOWED TOWEL TOWER TOWNS TOXIC TOXIN TOYED TRACE TRACK TRACT
TRADE TRAIL TRAIN TRAIT TRAMP TRAMS TRAPS TRASH TRAWL TRAYS TREAD TREAT TREES TREKS TREND TRESS
TRIAD TRIAL TRIBE TRICE TRICK TRIED TRIER TRIES TRIKE TRILL TRIMS TRIOS TRIPE TRIPS TRITE TROLL
TROMP TROOP TROPE TROTH TROTS TROUT TROVE TRUCE TRUCK TRUER TRULY TRUMP TRUNK TRUSS TRUST TRUTH
TRYST TSARS TUBAS TUBBY TUBER TUBES TUCKS TUFTS TULIP TULLE TUMMY TUMOR TUNAS TUNED TUNER TUNES
TUNIC TURBO TURFS TURNS TUSKS TUTOR TUTUS TWAIN TWANG TWEAK TWEED TWEEN TWEET TWERP TWICE TWIGS
TWILL TWINE TWINS TWIRL TWIST TWITS TYING TYKES TYPED TYPES TYPOS
UDDER ULCER ULNAR ULTRA UMAMI UMBER UMBRA UNARM UNBAR UNBOX UNCAP UNCLE UNCUT UNDER UNDID UNDUE
UNFED UNFIT UNIFY UNION UNITE UNITS UNITY UNLIT UNMET UNPIN UNSAY UNSET UNTIE UNTIL UNWED UNZIP
UPEND UPPED UPPER UPSET URBAN URGED URGES URINE USAGE USERS USHER USING USUAL USURP USURY UTTER
UVULA
VAGUE VALES VALET VALID VALOR VALUE VALVE VAMPS VANES VAPED VAPES VAPID VAPOR VASES VAULT VAUNT
VEERS VEGAN VEILS VEINS VELDT VENAL VENDS VENOM VENTS VENUE VERBS VERGE VERSE VERSO VERVE VESTS
VETCH VEXED VEXES VIALS VIBES VICAR VICES VIDEO VIEWS VIGIL VIGOR VILLA VINES VINYL VIOLA VIOLS
VIPER VIRAL VIREO VIRUS VISAS VISES VISIT VISOR VISTA VITAL VIVID VIXEN VOCAL VODKA VOGUE VOICE
VOIDS VOILA VOILE VOLES VOLTS VOMIT VOTED VOTER VOTES VOUCH VOWED VOWEL VROOM VYING
WACKY WADED WADER WADES WADIS WAFER WAFTS WAGED WAGER WAGES WAGON WAIFS WAILS WAIST WAITS WAIVE
WAKED WAKEN WAKES WALKS WALLS WALTZ WANDS WANED WANES WANLY WANNA WANTS WARDS WARES WARMS WARNS
WARPS WARTS WARTY WASPS WASTE WATCH WATER WATTS WAVED WAVER WAVES WAXED WAXEN WAXES WEALS WEANS
WEARS WEARY WEAVE WEDGE WEEDS WEEDY WEEKS WEENY WEEPS WEEPY WEFTS WEIGH WEIRD WEIRS WELDS WELLS
WELSH WELTS WENDS WHACK WHALE WHARF WHEAT WHEEL WHELK WHELP WHERE WHETS WHICH WHIFF WHILE WHIMS
WHINE WHINY WHIPS WHIRL WHIRR WHIRS WHISK WHIST WHITE WHIZZ WHOLE WHOOP WHORL WHOSE WICKS WIDEN
WIDER WIDOW WIDTH WIELD WIKIS WILDS WILES WILLS WILTS WIMPS WIMPY WINCE WINCH WINDS WINDY WINED
WINES WINGS WINKS WIPED WIPER WIPES WIRED WIRES WISED WISER WISPS WISPY WITCH WITTY WIVES WOKEN
WOLFS WOMAN WOMBS WOMEN WONKY WOODS WOODY WOOED WOOER WOOFS WOOLS WOOLY WOOZY WORDS WORDY WORKS
WORLD WORMS WORMY WORRY WORSE WORST WORTH WOULD WOUND WOVEN WOWED WRACK WRAPS WRATH WREAK WRECK
WRENS WREST WRING WRIST WRITE WRITS WRONG WROTE WRUNG WRYLY
XENON XYLEM
YACHT YAHOO YANKS YARDS YARNS YAWED YAWLS YAWNS YEARN YEARS YEAST YELLS YELPS YETIS YIELD YIKES
YODEL YOGIS YOKED YOKEL YOKES YOLKS YOUNG YOURS YOUTH YOWLS YUCCA YUCKY YUMMY YURTS
ZEBRA ZEROS ZESTS ZESTY ZILCH ZINGS ZINGY ZIPPY ZONAL ZONED ZONES ZOOMS
