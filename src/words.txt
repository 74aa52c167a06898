a am an and are art as at be been but by can could did do dost doth does for from had hast has hath
have he her him his i if in is it its let may me mine must my nor not o of oh on or our shall shalt
she should so than that the thee their them then there they thine thou though through thy till to us
was wast we were wert what when where which while who whom whose why will wilt with would ye yet you
your hadst didst canst lest those these such ours yours theirs

ACT AGE AID AIR ALL ARK ARM ASK AWE BACK BAND BAR BEAR BEARD BEAST BEAT BED BEND BENT BEST BIND BIRD
BIRTH BLAME BLESS BLEST BLIND BLOOD BLOT BLOW BOAST BOND BONE BOOK BORN BOTH BOUND BOW BRANCH BRASS
BREAD BREAK BREAST BREATH BREATHE BRIDE BRIGHT BRING BROAD BROKE BROOK BROUGHT BUILD BUILT BURN
BURNT CALF CALL CALM CAME CARE CAST CAUSE CEASE CHAFF CHAIN CHANGE CHARGE CHIDE CHIEF CHILD CHOOSE
CHOSE CHRIST CHURCH CLAP CLAY CLEAN CLEANSE CLEAR CLEAVE CLIMB CLOSE CLOTHE CLOUD COAL COLD COME
CORD CORN COUNT COURSE COURT CRIED CRIES CROWN CRY CUP CURSE CUT DANCE DARK DAWN DAY DEAD DEAF DEAL
DEALT DEAR DEATH DEED DEEP DEER DEPTH DEW DIE DOG DONE DOOR DOVE DOWN DRAW DREAD DREAM DREW DRINK
DRIVE DROP DRY DUE DUMB DUST DWELL DWELT EAR EARTH EASE EAST EAT END ERR EYE FACE FADE FAIL FAINT
FAIR FAITH FALL FALSE FAR FAST FAT FEAR FEAST FED FEED FEET FELL FEW FIELD FIGHT FILL FIND FINE FIRE
FIRM FIRST FISH FIX FLAME FLED FLEE FLESH FLOCK FLOOD FLOW FLY FOE FOLD FOLK FOOD FOOL FOOT FORM
FORTH FOUND FOWL FRAME FREE FRET FRIEND FROST FRUIT FULL GATE GAVE GHOST GIFT GIRD GIVE GLAD GO GOAT
GOD GOLD GONE GOOD GRACE GRANT GRASS GRAVE GREAT GREEN GRIEF GRIEVE GROAN GROUND GROW GUARD GUIDE
GUILE GUILT HAIL HAIR HAND HARD HARM HARP HART HASTE HATE HEAD HEAL HEALTH HEAP HEAR HEARD HEART
HEAT HEED HEIGHT HELD HELL HELP HERB HERE HID HIDE HIGH HILL HOLD HOME HOPE HORN HORSE HOST HOUSE
HOW HURT HYMN ICE JOIN JOY JUDGE JUST KEEP KEPT KIND KING KNEE KNEEL KNEW KNOW KNOWN LACK LAID LAMB
LAMP LAND LAST LAUD LAUGH LAW LAY LEAD LEAF LEAP LEARN LEAVE LED LEFT LEND LENGTH LIE LIFE LIFT
LIGHT LIKE LIP LIVE LO LONG LOOK LOOSE LORD LOST LOT LOUD LOVE LOW LUTE LYRE MADE MAKE MAN MARK MEAT
MEEK MEET MELT MEN MET MIDST MIGHT MIND MIRE MIRTH MOCK MOON MORE MOST MOUNT MOURN MOUTH MOVE MUCH
NAME NEAR NECK NEED NEST NET NEW NIGH NIGHT NO NOISE NONE NOON NORTH NOUGHT NOW OATH OFF OIL OLD
ONCE ONE OUT OWN OX PAIN PALM PART PASS PAST PATH PAY PEACE PIECE PIPE PIT PLACE PLAGUE PLAIN PLANT
PLAY PLEAD PLEASE PLUCK POOL POOR POUR PRAISE PRAY PRAYER PREY PRIDE PRIEST PRINCE PROUD PROVE PSALM
PURE PURGE PUT RAGE RAIN RAISE RAM REACH REAP REIGN REST RICH RIDE RIGHT RISE ROAR ROBE ROCK ROD
ROOM ROOT ROSE ROUND RULE RUN SAFE SAID SAINT SAITH SAKE SAME SAND SAT SAVE SAW SAY SCORN SEA SEARCH
SEAT SEE SEED SEEK SEEN SEND SENT SERVE SET SHADE SHAKE SHAME SHARP SHAWM SHEAVES SHED SHEEP SHEW
SHIELD SHINE SHIP SHOOK SHOOT SHORT SHOUT SHOW SHOWN SHUT SICK SIDE SIGH SIGHT SIGN SIN SING SIT
SKIES SKY SLAIN SLAY SLEEP SLIP SLOW SMALL SMITE SMOKE SMOTE SNARE SNOW SOME SON SONG SOON SORE
SOUGHT SOUL SOUND SOUTH SOW SPAKE SPARE SPEAK SPEAR SPEECH SPOIL SPOKE SPREAD SPRING STAFF STAND
STAR STAY STEP STILL STONE STOOD STORM STRAIGHT STRANGE STREAM STREET STRENGTH STRETCH STRIFE STRIKE
STRING STRONG SUN SURE SWARE SWEAR SWEET SWELL SWIFT SWORD SWORE SWORN TAKE TALK TASTE TAUGHT TEACH
TEAR TEETH TELL TEMPT TEN TENT THANK THING THINK THIRST THOUGHT THROAT THRONE THUS TIME TOLD TONGUE
TOO TOOK TOUCH TREAD TREE TRIBE TRIED TRUE TRUST TRUTH TRY TURN TWO UP USE VAIN VALE VEX VINE VOICE
VOW WAIT WAKE WALK WALL WANT WAR WASH WASTE WATCH WAVE WAX WAY WEAK WEALTH WEEP WELL WENT WEPT WEST
WHEAT WHENCE WHITE WHOLE WIDE WIFE WILD WIND WINE WING WISE WOMB WOOD WOOL WORD WORK WORLD WORM
WOUND WRATH WRONG WROUGHT YEA YEAR YIELD YOUNG YOUTH

AAR-on ab-HOR a-BIDE A-ble a-BOUT a-BOVE A-bra-ham a-BROAD a-BUN-dance a-BUN-dant ac-CEPT
ac-CEPT-a-ble ac-CORD ac-KNOWL-edge a-DORE AD-ver-SAR-ies ad-VER-si-ty a-FAR af-FLICT af-FLIC-tion
a-FRAID AF-ter a-GAIN a-GAINST A-ged a-LIKE a-LIVE AL-le-LU-ia al-MIGHT-y a-LONE a-LONG a-LOUD AL-so
AL-tar al-THOUGH AL-to-GETH-er AL-way a-MEN a-MONG AN-cient AN-gel AN-ger AN-gry a-NOINT an-OTH-er
AN-swer AN-y ap-PEAR AP-ple ap-POINT a-RIGHT a-RISE AR-mies AR-my a-ROSE a-ROUND AR-row a-SHAMED
ASH-es a-SIDE as-SEM-bly a-STRAY a-THIRST a-WAKE a-WAY BAR-ren BAT-tle BEAU-ti-ful BEAU-ty be-CAME
be-CAUSE be-COME be-FORE be-GAN be-GIN be-GIN-ning be-HIND be-HOLD BE-ing be-LIEVE be-LONG be-LOV-ed
be-NEATH BEN-e-fit be-SEECH be-SIDE BET-ter be-TWEEN BIT-ter BLESS-ed BOD-y BO-som BRETH-ren
BRIDE-groom BRO-ken BROTH-er BUCK-ler BUILD-er BUL-lock BUR-den CAN-not CAP-tive cap-TIV-i-ty CAR-ry
CAT-tle CE-dar CHAM-ber CHAR-i-ot CHAS-ten CHEER-ful CHER-u-bim CHIL-dren CHO-sen CIT-ies CIT-y
COM-fort com-MAND com-MAND-ment com-MIT COM-pa-ny COM-pass com-PAS-sion com-PLAINT con-CEIVE
con-FESS con-FOUND con-FU-sion CON-gre-GA-tion con-SID-er con-SUME con-TIN-u-al con-TIN-ue CON-trite
con-VERT COR-ner COUN-sel COUN-te-nance COUR-age COV-e-nant COV-er cre-ATE cre-A-tion CREA-ture
CYM-bal DAI-ly DAUGH-ter DA-vid DAY-time de-CEIT de-CLARE de-CREE de-FENCE de-FEND de-FEND-er
de-FENSE de-LIGHT de-LIV-er de-LIV-er-ance de-LIV-er-er de-PART de-SIRE DES-o-late de-SPISE de-STROY
de-STRUC-tion de-VICE de-VOUR di-RECT dis-PLEAS-ure dis-QUI-et dis-TRESS di-VIDE DO-er DO-eth DO-ing
do-MIN-ion DWELL-ing EA-gle EAR-ly E-gypt EMP-ty en-DURE EN-e-mies EN-e-my EN-ter EQ-ui-ty es-CAPE
es-TAB-lish e-TER-nal E-ven EVE-ning EV-er EV-er-LAST-ing EV-er-MORE EV-ery E-vil ex-ALT ex-CEED
EX-cel-lent EYE-lid FA-ther FA-vor FA-vour FEATH-er FIR-ma-ment FLOUR-ish FLOW-er FOL-low FOOL-ish
FOOT-step FOOT-stool FORE-fa-ther FOR-est for-EV-er for-GAVE for-GET for-GIVE for-GIV-en for-GOT-ten
for-SAKE for-SAK-en FOR-tress FOR-ty foun-DA-tion FOUN-tain GAR-ment GATH-er GEN-er-A-tion GEN-tile
GIV-en GLO-ri-fy GLO-ri-ous GLO-ry GOT-ten GOV-ern GRA-cious GREAT-er HAB-i-TA-tion HAL-le-LU-jah
HAND-i-work HAND-maid HAND-maid-en HAP-pen HAP-py HARD-en HAR-vest HEARK-en HEART-i-ly HEA-then
HEAV-en HEAV-i-ness HEAV-y HELP-er hence-FORTH HER-it-age HID-den HIGH-er him-SELF HO-li-ness
HOLP-en HO-ly HON-ey HON-ey-comb HON-or HON-our HUM-ble HUN-ger HUN-gry HYS-sop I-dol IM-age
i-MAG-i-NA-tion i-MAG-ine in-CLINE in-DEED IN-dig-NA-tion in-HER-it in-HER-it-ance in-IQ-ui-ties
in-IQ-ui-ty IN-no-cent in-STRUCT IN-to IN-ward I-ron IS-ra-el it-SELF JA-cob Je-RU-sa-lem JE-sus
JOR-dan JO-seph JU-dah JUDGE-ment JUDG-ment JUS-tice JUS-ti-fied KEEP-er KING-dom KNOWL-edge LA-bor
LA-bour LAN-guage LAN-tern LAUGH-ter LEB-a-non LIGHT-en LIGHT-ning LI-on LIS-ten LIT-tle LOW-li-ness
MAG-ni-fied MAG-ni-fy MAID-en MAJ-es-ty MAK-er MAN-i-fold MAN-y MAR-vel-lous MAR-vel-ous MED-i-tate
MED-i-TA-tion MEL-o-dy MER-cies MER-ci-ful MER-cy MER-ry MIGHT-y MIS-chief MIS-er-y MORN-ing MOTH-er
MOUN-tain MUL-ti-tude MU-sic my-SELF NA-tion NEED-y NEIGH-bor NEIGH-bour NEI-ther NEV-er
NEV-er-the-LESS NOON-day NOTH-ing NUM-ber o-BEY of-FENCE of-FENSE OF-fer OF-fer-ing ON-ly O-pen
op-PRESS op-PRES-sion or-DAIN OTH-er our-SELVES O-ver OV-er-FLOW OX-en PAL-ace PAS-ture PA-tient
PEO-ple PER-fect per-FECT-ed per-FECT-eth per-FECT-ing per-FORM PER-ish PER-se-cute PES-ti-lence
PIT-y PLEAS-ant PLEAS-ure PLEN-teous PLEN-ty POR-tion pos-SESS pos-SES-sion POW-er PRE-cept
PRE-cious pre-PARE PRES-ence PRES-ent pre-SENT-ed pre-SENT-est pre-SENT-eth pre-SENT-ing
pre-SERVE pre-VAIL PRIS-on PRIS-on-er pro-CLAIM PROM-ise PROPH-et PROS-per pros-PER-i-ty pro-TECT
pro-VIDE PROV-o-CA-tion QUICK-en QUI-et READ-y REA-son re-BUKE re-CEIVE re-DEEM re-DEEM-er
re-DEMP-tion re-FRESH REF-uge re-GARD re-JOICE re-MAIN re-MEM-ber re-MEM-brance re-MIS-sion re-MOVE
re-NEW re-PROACH re-PROVE re-QUIRE RES-cue re-STORE re-TURN re-VEAL re-VIVE re-WARD RIGHT-eous
RIS-en RIV-er RUL-er RUN-neth RUN-ning SAC-ri-fice sal-VA-tion SANC-tu-AR-y SAT-is-fied SAT-is-fy
SAV-ior SAV-iour SCAT-ter SCEP-tre SEA-son SE-cret SERV-ant SEV-en SHAD-ow SHAK-en SHEL-ter
SHEP-herd SI-lence SI-lent SIL-ver SIM-ple SING-er SINNED SIN-ner SI-on SIT-teth SIT-ting SLUM-ber
SOR-row SPAR-row SPIR-it SPLEN-dor SPLEN-dour SPO-ken STAB-lish STAT-ute STEAD-fast STRAN-ger
STRENGTH-en STRONG-hold sub-DUE SUD-den SUF-fer SUP-pli-CA-tion sur-ROUND sus-TAIN SWAL-low
TAB-er-NA-cle TA-ble TAK-en TEM-pest TEM-ple temp-TA-tion TEN-der TER-ri-ble TER-ror TES-ti-MO-nies
TES-ti-MO-ny thanks-GIV-ing them-SELVES THERE-fore there-IN there-OF THOU-sand through-OUT THUN-der
thy-SELF TIM-brel to-DAY to-GETH-er to-WARD TOW-er trans-GRES-sion TREAS-ure TREM-ble TRI-umph
TROU-ble TRU-ly TRUM-pet UN-der UN-der-STAND un-GOD-ly un-TIL UN-to up-HOLD up-ON UP-right UT-ter
UT-ter-most VAL-ley VAN-i-ty VER-y VIC-to-ry VI-o-lence VIS-it WA-ter WEA-ry WHAT-so-EV-er
WHERE-fore where-IN WHITH-er WICK-ed WID-ow WIL-der-ness WIS-dom with-AL WITH-er with-IN with-OUT
WIT-ness WOM-an WON-der WON-drous WOR-ship WOR-shipped WOR-thy WRIT-ten your-SELF ZI-on
