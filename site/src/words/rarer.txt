aah abaft abalone abalones abase abased abash abashed abate abated abates abattoir abattoirs abeam
abed aberrant aberration aberrational aberrations abet abets abettor abettors abhor abhorred
abhorrent abhors ablate ablated ablates ablation ablations abler ablest abloom abnormal abode abodes
abominate abominates abort aborted abortion abortions aborts abrade abraded abrades abrasion abreast
abroad abs abseil absentee absolve absolved absorption abstain abstainer abstract abstraction
accelerate accelerates accelerator accelerators access accord accords accost accosted accosting
accosts accouter accouters accretion accretions accrue accrued accrues accursed accuse accused
accuser aced acerbate acetate acetates acetic acetone acetonic achene achenes achier achiest aching
achoo achromatic acing acme acmes acne aconite aconites acreage acreages acropolis acrostic acted
acting actionable acuter acutest addable adder adders addle addles adhere adhered adherence adherent
adherents adheres ado adobe adobes adolescent adolescents adorable adorer adorers adorn adorned
adorns adrenal adrenals ads adsorb adsorbed adsorbent advent advents adverb adverbs adverse adverser
advert adverted adverts aegis aerate aerated aerates aerating aeration aerator aerators aerial
aerials aerie aeries aerobatic aerobatics aerobic aerobics aerogram aerograms aerosol aerosols
aesthete aesthetes aesthetic aesthetics afar afire afoul aft aftercare agar agate agates ageism
ageist ageists ageless agencies aghast agitate agitates aglitter aglow agnostic agonies aground ague
aha ahem aigrette aigrettes ail aileron ailerons ailment ailments ails airbase airborne aircraft
aircrew aircrews airfare airier airless airlift airliner airman airmen airplane airplanes airshow
airspace airwoman airwomen aitch aitches alabaster alarmist alas alb albacore albacores albeit
albino albinos albs alder alders alembic alembics alertness alias alibi alienate alight alights
aliment aliments allege alleges allegoric allegories allegorist allegorists allegretto allegrettos
allegro allegros allergic allergies allergist allergists allies allot allots allspice almoner
almoners alms aloha alohas alp alpaca alpacas alpha alphabet alphabetic alps alright alt altarpiece
alteration alterations altercation altercations alternator alternators altogether alts amaretto
amass ambiance ambiances ambient ambit amble ambler amblers ambles ambrosia ambrosial amen amerce
amerces amercing amiable amicable amigo amigos amino amnesia amnesiac amnesic amoeba amoebas amoebic
amoral amp ampler amplest amps anabolism anaerobe anaerobes anaerobic anal anapest anapestic
anarchic anarchism anarchist anatomic anatomical anatomies anatomist ancestor ancestors ancestral
ancestress ancestresses anchorage anchorages anchorite anchorites ancienter ancientest androgen
anecdotal anecdote anecdotes anemia anemic anent anesthetic anew angler anglers angora angoras
angrier angriest angst angstrom animate animates animator animators anime anion anions anise
anisette annotate annotates annotator annotators annul annuls anode anodes anoint anoints anomalies
anons anorectic anorectics ante anteater anteaters anted anterior anteroom anterooms antes anther
anthers anthracite anti antic antics antihero antiheroes antilabor antipasto antis antiwar antsier
anus anuses aorta aortas aortic apace apartment apartments apatite aperitif aphelia apical apiece
apish aplomb apogee apogees apostate apostle apostles apostolic apse apses apter aptest arable
arbiter arbiters arbitrament arbitraments arbitrate arbitrates arbor arboreal arbors arcane arced
archaic archaism archaist archest arching archness arcing arctic arctics ardor ardors areal ares
argent argon argosies argot argots arguer arguers aria arias aright arisen aristocrat armchair
armchairs armhole armholes armies arming armlet armlets armorer armorers armorial armories armoring
armpit armpits armrest armrests aromatic aromatics arouse aroused arouses arraign arraigns arranger
arrangers arrant arras arrases arrears arresting arrogance arrogant arrogate arrogates arsenal
arsenals arsenic arsing arson arterial arteries artier artiest artifice artificer artiste artistes
artless artlessness artsier artsiest ascertain ascetic ascot ascots ascribe aseptic ashcan ashcans
ashed ashen ashier ashiest ashing ashlar ashlars ashram ashrams aslant asocial asp aspartame aspen
aspic aspics aspirant aspirate aspirator aspire aspires asps assent assented assents assess assessed
assessor assort assorted assorts astatine aster astern asters asthma astir astound astraddle astral
astrolabe astronomer astronomic astronomical astute astuter asunder atelier ateliers atheism atheist
atheists athirst athletic athletics athwart atilt atishoo atoll atolls atomic atonal atone atoned
atones atop atria atrial atrophies atropine attache attain attainable attains attar attest attests
attune attuned attunes auger augers aureole aureoles avast aver averred avers averse avert averted
averts await awaits awash awed aweigh awesome awfulness awing awl awls awn awns baa baaed baas
bacteria bacterial badder baddest bade badlands bah baht bahts bail bails bailsman bailsmen bairn
bairns balconies balder balderdash baldest baleen baler balers balm balmier balmiest balms balsa
balsam balsamic banal bandleader bandleaders bandoleer bandoleers bane banes bani banister banshee
bantam bantams bap baps baptism baptismal baptist barcarole barcaroles bard bards barehanded
bareheaded barer barest barf barista baritone baritones barman barmen barmier barmiest barnacle
barnacles barnstorm barometric baronet baronets baronial baronies barre barred barrener barrenest
barres barrio barrios barroom barrooms bartender bartenders barterer barterers basal basalt basaltic
baseman baser bast baste basted baster bastion bate bated bates bather bathers bathos batiste batman
batmen batsman batsmen battalion battalions batten battens battier battler battlers beadle beadles
beanie bearer bearers beater beaters beatific becalm becalms bedder bedhead bedheads bedsore
bedstead beefier beeline beep beeper beerier beeves befit behalves behead beheaded beheads beheld
behest behold beholden beholder beholders beholds belated belch belie beloved beloveds bemoan
bemoans bender benders benefice beneficial berate berated berates bereave bereaved bereaves bereft
berm berms berth berthed berths beset besom besot bestial bestir bestrode beta betas betcha betel
bettor bettors bevel beveled bevels bias bicameral bicep biceps bier biers bile bio bioreactor
bioreactors bios biplane biplanes bipolar biracial biretta birettas birther birthplace bisect
bisector bistro bitchier biter biters bitmap bitmaps bitten bittern bitterns bladder bladders blah
blahs blamer blanch blander blandest blare blared blares blase blaster blat blatancies blatant
blather blathered blathers blats bleacher blear blearier bled bleed bleeder bleeders bleeds bleep
bleeper blench bletch blimp blimps blini blip blips blithe blither bloat bloated bloater bloaters
bloats bloc blocs blonde blonder blondes blondest bloomer bloomers bloop blooper bloopers bloops
blotter blotters blotto boarder boarders boaster boater boaters boatman boatmen bod bode boded bodes
bods bola bolas boldest bole bolero boleros boles bonce bonces bonehead boneheaded boneheads bonier
boniest bonito bonitos bonsai boo boomer boomers boon boonies boons boor boors boos booties bootlace
bootlaces bootstrap bop bops borderland borderlands borer borers borne boron borstal bosh bosom bot
botanic botanical botanist botnet bots bottler bottlers bra bracelet bracer bracero braceros bracers
bract bracts brad brads brae braes brainier brainstorm braise brander branders bras brash brasher
brattier bravado braver bravest bravo bravos bream breams breast breasted breathe breather breathers
breathes breathier bred breech breeder breeders brethren breve breves brevet brevets brie briefer
brier briers brimstone brinier bristle brittle brittler bro broaden broadened broadens broader
broadest broadsheet broil broiler broilers broils bromine bronc bronco broncos broncs bros brothel
brothels brr cabal cabals cabana cabanas cabaret cabarets caber cabers caboose cabriolet cabriolets
cacao cacaos cache cached caches cachet cachets caching cacti cad cadet cadets cadre cadres cads
cafeteria cafetiere caftan cagier cagiest cahoot cahoots caiman caimans cairn cairns calaboose
calamari calamaris calamine caldera calderas calendar calendars calibrate calibrates calibrator
calibrators caliper calipers caliph caliphate caliphs caller callers calliope calliopes calmer
calmest cam camber cambers cambial cameo cameos camisole campanile campaniles campier campiest
campsite cams canape canapes canard canards canaries canasta cancer cancerous cancers candler
candlers candor caner caners canine canines canister canneries cannier canniest canoeist canola
canon canons canopies canst cant cantabile cantata cantatas canted canteen canteens canto canton
cantons cantor cantors cantos cants caparison capitol capitols caplet caplets capo capon capons
capos capstan capstone captor captors carafe carat carats carb carbine carbines carbonate carbonates
carbs carcass carcinoma carcinomas carder carders careen careened careens careering careerism
careerist carefree careless carelessness carer carers caress caressed caresses caret carets careworn
carfare cargoes carhop carhops caries caring carload carloads carmine carmines carnage carnal
carnation carnations carnies carob carobs caroler carolers carom caroming caroms carotene carouse
caroused carouser carpal carpals carpel carpels carpenter carper carpers carpi carpool carpools
carport carports carrel carrels carriage carriages carries carrion cartage cartel cartels carter
carters carthorse carthorses carting cartload cartloads cartoonist casaba caseharden casehardens
casein caseload caseloads casement cashew cashing cashless cashmere casing casserole casseroled
casseroles cassette castanet caste caster casters castes casting castor castors castrate castrates
castration catalpa catalpas catarrh catatonia catboat catboats catchier catching catchings catechism
categories catercorner catering caterings catharses cathedral cathedrals catheter catheters cathode
cathodes cation cations catnap catnaps catnip cattail cattails catted catteries cattier cattiest
cattleman causer caw cawing caws ceaseless ceasing ceca cecal cede ceder ceders cedes celeb
celebrant celebrate celesta celestas celestial celibate cellist cellists cementer cementers cemetery
censer censers censor censored censorial censors centaur centaurs centenaries centigram centigrams
centime centimes centimeter centimeters centralism centralist centrism centrist centrists ceramist
cerebra cerebral cerebrate cerement cerements ceremonies ceremony cerise cermet cert certifiable
certs cesarean cesareans cession cessions cesspit cesspits cetacean cetaceans chad chads chafe
chagrin chagrins chainsaw chairlift chairman chairmen chairwoman chairwomen chaise chaises challis
chamois chanceries chancier chanciest chancre chancres chandler chandlers changer changers chanson
chanter chanters chaotic chapati chaplain chaplet chaplets char character characterless characters
charade charades charcoal charcoals chard charger chargers charier chariest charioteer charioteers
charisma charitable charlatan charlatans charlie charlies charmer charmers charming charmless
charred charring chars charterer charterers chartering charting charwoman charwomen chaser chasers
chasing chasm chasms chaste chasten chastened chasteness chastens chaster chastest chastise
chastiser chatelaine chatline chatted chattel chattels chatterer chatterers chattier chattiest
cheapen cheapest cheapo cheating cheep cheeps cheerer cheerers cheerier cheeriest cheering cheerio
cheerios cheerless cheesier cheesiest cheesing chemise chemo cheroot cheroots cherries chert
chestier chestiest chestnut chewer chewers chewier chewiest chewing chi chic chicane chicanes chicer
chicest chiefer chieftain chiller chillers chillest chimer chimera chimeras chimers chinaware chine
chines chino chinos chinwag chinwags chirpier chis chiseler chiselers chit chitin chitosan chits
chloral chlordane choc chocolate chocolates chocs choicer choicest choirmaster choler cholera
chooser choosers choosier choral chorale chorales chorals chordal chordate chordates chorea
chorister chortler chortlers chow chowing chows chrism christen chromatic chromatin chroming chronic
chunder chunders chunter chunters churner churners chute chutes ciabatta ciabattas ciao ciaos
cicerone cicerones cigarette cigarettes cilantro cilia cinch cinches cine cipher ciphers circa cirri
cistern cisterns cite cites cities citron citrons claimant claimants claimer claimers clamber
clambers clamor clamors claret clarets clarinet clarinets clarion clarions classier classmate
classroom cleanest cleanser cleansers clearest clearness cleat cleats clef cleft clematis clergies
clime climes clitoral cloaca cloacae cloche cloches clod clods cloister cloisters cloistral clomp
clomps clop clops closeness clothier clothiers coaching coachman coachmen coalesce coalesces
coalmine coalmines coarsen coarsened coarseness coarsens coarser coarsest coasting coastline coating
coatings coattail coattails coauthor coauthored coauthors cobalt coca cocaine coccus cochlea
cochleae cochlear cochleas coco cocoon cocooned cocoons cocos coda codas coder coders coed coeds
coerce coercer coercers coerces coercing cogent cogitate cogitates cognac cognacs cognate cognates
coheir coheirs cohere cohered coherent coheres cohering cohesion coho cohort cohorts cohos coinage
coinages coiner coiners coir coital colander colanders colder coldest coldness collage collages
collapse collapses collate collates collegiate collie collier colliers collies colones colonies
colonist colorant colorants colorist cols coltish coma comas comatose combatant combatants comber
combers combiner combiners combo combos comer comers comity comp companies comparable comparison
compatible compatibles compatriot compatriots compeer compeers compel compels compere comperes
competent competitor competitors compile compiler compilers compiles complain complainer complainers
complains complaint complaints complaisant completion completions compliant complies compo comport
comports compos composer composite compote compotes compress compresses comprise comprises comps
conceit conceits concerto concertos conch conchs concierge concierges concise
conciser concoct concocted concocts concord concordat concordats concourse concrete concretes concur
concurred concurs condo condor condors condos conduce conduces conductor conductors coneys conga
congas conger congeries congers congest congrats conic conics connote connotes consecrate consed
conses consort consorted consortia conspirator conspire conspires constable constant constipate
constrain constraint construct constructed constructor construe construed container containers
contempt contort contorted contorts contour contoured contours contract contracted contractor
contractors contracts contrail contrails contralto contraltos contrarian contrarians contraries
contrast contrasted contretemps contrite contuse contused cony coo cooed coolant coolants coolest
coop cooper coopers coops coos coot cootie cooties coots cop copier copiers copies copra cops copse
copses copter copters copyist copyists coracle coracles corbel corbels cordless cordon cordons corer
corers corgi corgis coring corm cormorant cormorants corms cornea corneal corneas cornerstone cornet
cornets cornice cornices cornier corniest cornmeal cornstarch corny corona coronal coronals
coronaries coronas coroner coroners coronet coronets corpora corporal corporals corporate
corporatism corporeal corps corpse corpses corpsman corpsmen corral corrals correcter correctest
correcting corrector correlate correlates correlation correlations corrie corries corrode corrodes
corsage corsages corsair corseting cortege corteges cortices cortisone coruscate coruscated cosh
coshed coshes coshing cosign cosigner cosine cosines cosmetic cosmos cosset cosseted cossets costar
costarred costarring costars costing costlier costliest cote coterie coteries cotes cottager
cottagers cottar cottars cotter cotters counteract counteracts courser courtesan cower cowering
cowers cowing cowman cowmen cowrie cowries coyer coyest coyness craftier crag crags crampon crampons
cranial crannies crape crapes crashing crass crasser crassest crassness cratering crating craw craws
creamer creamers creamier creamiest creaming creasing creating creation creations creche creches
cred credo credos creed creeds creel creels creeper creepers creepier creepiest creepiness creepy
cremains cremate cremates cremating cremation cremations crematoria crematories creme cremes
crenelate crenelated crenelates creole creoles creosote creosotes crescent cress cresting crestless
cretinism cretonne crewing crewman crewmen crier criers crimp crimps cringe cringes
cripes crises crisper crispest crispier crispiest crispiness crispness crispy criteria criterion
crocheter crocheters crocheting crocus crone crones cronies crony cronyism croon crooned crooner
crooners croons crosier crosiers crosser crossest crossness crotch crotches crotchet crotchets
crouton croutons crowing crud cruder crudest cruet cruets cruncher crusade crusader cruse crusher
crutch crutches crypt crypts cud cuds cued curare curator curators curd curds curer curers currant
currants curs curt curter curtest cuter cutest cutter cutters cypress cypresses cyst cystitis cysts
cytosine dace daces dacha dachas dado dadoes dag dags dale dales dander dandle dandles dang
dangerous dangle dangler danglers dangles dangs danseuse darer darers darneder darnedest darner
darners dartboard dartboards darter darters dashboard dasher dashers dastard dateless dater daters
daunt daunts deacon deaconess deaconesses deacons deadbeat deadbeats deadbolt deadbolts deaden
deadens deader deadest deafen deafens deafer deafness dean deans dearer dearness dearth dearths
deathbed deathbeds deathless deaves deb debar debarred debars debase debased debater debaters debs
debtor debtors decal decals decant decanter decanters decants decathlon decathlons decease deceases
deconstruct decorate decorates decorator decorators decorous decrease decreases decree decrees
deescalate deescalates defer deferral deferrals defers deflower deflowers defog defogs defuse
defuses degas degases delouse delouses deluge deluges delve delved delver delvers delves dengue
denote denoted denotes denser densest derange deranges derv desalt desalted desalts descale descales
descant descants desecrate desecrates deselect deselects deserter desolate desolated desolateness
desolates destruct detach detaches deter deterred deters dethrone dethroned dethrones detonator
detonators detract detractor detractors detracts devote devoted devotee devotees devotes doable dob
dobs doc docent docents docs doctorate doctorates doer doers doge doges dole doled doles dolt dolts
don dona donas dong dongle dongles dongs dons donuts dorsal dos dosage dosages dosh doss dosser
dossers dosses dost dotard dotards dote doted doter doters dotes doth douche douches dour dourer
dourest dourness douse douses dowager dowagers dowel dowels dower dowers downer downers downrange
dowse dowser dowsers dowses drat drawl drawls drear dregs dressage drogue drogues dross drover
drovers drowse drowses drug drugs druthers ducat ducats duct ducts dueler duelers duenna duennas duh
dun dunce dunces dung dungaree dungarees dungs dunner dunno duns durance duress durst dustcart
duster dutch eagerer eagerest eagerness eaglet eaglets earache earaches eared earful earfuls
earliest earlobe earlobes earpiece earpieces earshot earthier earthiest earthing earthlier
earthliest earthworm earthworms earwig earwigs easiest easing easterlies easterner eatable eatables
eateries eave eaves echelon echelons echoes echoic echoing eclair eclairs eclat economist ecosystem
ecosystems ecru ecus edger edgers educator educators eerier eeriest eeriness egad egocentric
egocentrics egoism egoist egoists egomania egomaniac egomaniacs egotism egotist egotists egress
egret egrets elaborate elaborated elaborates elaboration elaborations elan eland elands elapse
elapses elate elated elates elation elector electoral electorate electorates electors electrifier
electrode electrodes electron electrons electroplate electroplates elegiac elegiacs elegies elephant
elevate elevated elevates elevator elevators eleventh elevenths elfin elicit ell ellipse ellipses
ells elodea elodeas elude eludes elver elvers emaciate emaciates emanate emanates emancipator
emancipators embrocation embrocations embroil embroils emcee emcees emerita emery emetic emetics
emigrant emigrants emigrate emigrates emigre emigres emir emirate emirates emirs emission emissions
emitter emitters emo emos emote emotes emoticon emoticons emoting emotional empiric emptier empties
emptiest emptiness ems enabler enablers enact enacted enacts enamor enamors encamp encamps encase
encased encases enchain enchains enchanter enchanters encipher encode encoder encoders encodes
encroach encroaches encrust encrypt encrypts encyst encysts endanger endangers endear endeared
endears endeavor endeavored endeavors ended endorse endorsed endorser endorsers endorses endow
endows endue endues enema enemas enemies enervate enervated enervates enfeeble enfold enfolds
engender engenders engram engrams engross engrossed engulf engulfed engulfs enhancer enhancers
enigma enigmas enlarger enlargers enmesh enmities enmity enormities enormity enrage enraged enrages
ens enshrine enshroud enslave enslaved ensnare ensnared ensnares ensue ensued ensues ensurer
ensurers entail entails entente ententes enteritis enterprise enterprises entertain entertainer
entertainers entertains enthrone enthrones entirety entities entity entomb entombs entrails entrance
entrances entrant entrants entrap entraps entreat entreaties entreats entrench entrenches entries
entropy entrust eolian eon eons epee epees epicenter epicenters epistemic epistle epistles epithet
epithets epitome epitomes epoch epochal epochs epsilon erasable eraser erasers erasing erasure
erasures ere erect erected erectile erecting erection erections erectness erector erectors erects
erelong eremite eremites erg ergo ergot ergs ermine ermines erode eroded erodes erotic erotica
eroticism erotics err errant errata erratas erratic erred erring errs erst eruct eructs escalate
escalated escalates escalation escalator escalators escallop escallops escalope escalopes escapee
escapees escapist escargot escargots escarole escaroles eschew eschewing escorting escritoire
escritoires escrow escudo esophagi esoteric espalier espaliers especial espies espresso esprit espy
esteem esteems ester esters estimate estimator estrange estrogen eta etas etch etched etcher etchers
etches etching etchings eternities eternity ethane ethanol ether ethereal ethic ethical ethics
ethnic ethnics ethos euro euros evade evaded evader evaders evades evener evenest ewer ewers eyesore
eyesores fab fabricate facet facial facile fad fads faerie faience fain fainer fainter fairer falser
fanatic fanciable fancier fanned fantail farce farina faro farrow farrowed farrows fart faun fauns
fawner fawners fearless featherier febrile fecal fedora fedoras feds feeble feebler feeder feeders
feeler feelers feint feline felon felons fen fencer fend fends fennel fens fernier ferric ferrous
ferrule ferrules ferule ferules fess fessed feta fetal fetcher fete feud feudal feuds fewness
fiancee fiat fibril fibrin fiche fie fiercer fierier filbert filch filer filet filterer filth
filthier finial finical finite fireplace firer firetrap firth flab flagon flagons flan flange
flanges flans flatcar fleabite fleapit fleecer fleecier fleeter flinch flintier flit floe floes flog
flogs floss flossed flounder flounders flue flues flung fonder fondle fondles fondness fondue
fondues fora forage foraged forager foragers forages ford fords foreleg forelegs forerunner
forerunners foresaw foreseen foreseer foreseers forewarn forewarned forewarns forger forgers
forswear forswears forwarder forwarders forwardness fossa foulard fouler foulness fractal frag frags
frailer franc frantic frat fraternal freebie freelance freelancer freeload freeloader freeloaders
freeloads freer freeware french frenetic friable friar fro frond fronds froward frowardness frugal
fug fugal funereal fungal funnel funneled funnels funner furl furled furlong furlongs furls furn
furor furors furred furrow furrowed furrows fusee fusees fuselage fuselages gad gads gainer gainers
gait gaiter gaiters gaits gal gall galleries galls galore galosh galoshes gals gamer gamest gamester
gamete gametes gametic gamier gamiest gamin gamine gamines gamins gantries gar garcon garcons
gardener gardeners garish garner garnered garners garnish garnishee garret garrets garrison garrote
garroter garroters garrotes gars garter garters gaseous gash gashes gasman gasmen gasometer gassed
gassier gastric gatecrash gatecrasher gatepost gateposts gatherer gatherers gator gators gee geed
gees geese geisha gelcap geld gelds gemstone genera generator generators generic generics generous
geneses genetic genetics genned genome genomes gens gent gentries gents genus geocache geocaches
geocentric geode geodes geometric geothermic germane germinate germinates gerund gerunds gestalt
gestalts gestapo gestapos gestate gestates ghastlier ghastliest ghat ghats ghee ghetto ghettos
ghostlier ghostliest gill gills gilt gilts giro giros girt girth girths girts gist git gite gites
gits glace glaces gladness gland glandes glands glans glassier glean gleaned gleaner gleaners gleans
glen glens glister glisters glitch glitches glop glories glossier glottal glottis glottises glower
glowered glowers gnarl gnarled gnarls gnash gnat gnats gnaw gnawed gnaws gnocchi gnomic gnomish gnu
gnus goad goads goalless goatee goatees godawful godless goer goers gofer gofers goiter goiters
goldener gollies gonad gonads goner goners gonna gore gored gores gorier goriest gorp gorps gorse
gosh gossiper gotcha gotchas goth goths gotta gourd gourde gourdes gourds graceless grad grader
graders grads graham grahams grail gran granaries grandee grandees grander grandeur grandness
grandson grandsons grans grantee grantees granter granters granule granules grapeshot graphite
gratin gratins gratis greaser greasers greasier greasiest greatest greener greenish greenness
greensward greeter greeters grenade grenades grep greps grille grilles grimace grimaces gripe gripes
grist gristle gritter gritters groat groats groceries groin groins grope gropes gross grossed
grosser grottiest grounder grounders groundless grouser grousers grower growers growler growlers
grue gruel grues guano guarder guarders guesser gulden guldens gunned gunnel gunnels gunner gunners
gunwale gunwales hadst haft hag hags hairier hairless hairline hairpiece hairpin halberd halberds
hale haled haler hales halest halfpence halite halon halter haltered halters halve halved halves
hamstring handcar handcars handcart handcarts handlebar handlebars handler handlers handout handouts
handover handovers handset handsets hangar hangars hansom hap hapless harass harassed harasser
harasses hardboard hardcore hardener hardeners hardest hardness hardstand harem
harems haricot haricots haring harlot harlots harming harmless harmonic harmonica harmonicas
harmonics harmonies harpies harpist harpists harrier harriers harries harrow harrowing harrows hart
harts harvester hasp hasps hassle hassled hassles hast hastier hastiest hasting hatband hatbands
hatemonger hatemongers hater haters hating hatpin hatted hatter hatters haunter haunters haw hawing
haws hawser headband headbands headboard headboards headcase headcases headcount headcounts headland
headlands headless headrest headrests headset headsets headstand headstone headstones hearer hearers
hearse hearses hearten heartened heartens heartier hearties heartiest heartland heartlands heartless
heartlessness heartwarming heating heave heaved heaver heavers heaves hectare hectares hectic
hectogram hectograms hectometer hectometers hector hectored hectoring hectors heed heeded heedless
heeds heelless heft heftier hegemonic hegira hegiras heifer heiress heist heists helical helices
helicopter helicopters heliport heliports hell hellcat hellcats helot helots helpless helve helves
hematite heme hemostat hemostats hence henna hennas hep heparin hepatic herder herders hereafter
herein hereinafter hereon heresies heretic heretical heretics hereto heritable heritage heritages
hermetic hermitage hermitages hernia hernial hernias herniate herniates heroin heroins heroism
herpes hers hesitance hesitant hesitate hesitates hetero heteros hew hewer hewers hewing hews
hibernate hie hies hilltop hilltops hilt hilts hing hings hinter hinters hipster hipsters histogram
hitter hitters hoagie hoagies hoarder hoarders hoarier hoariest hoarseness hoarser hoarsest hob hobs
hod hods hoed hoeing hoer hoers hogan hogans hogtie hogties holier holiest holler hollers hollies
hols homage homages homeless homer homering homers homier homiest homing hon hone honed honer honers
hones honester honoree honorees honorer honorers hons hooter hooters hopeless hora horas hornier
horniest hornless horrendous horseless horseman horsemen horsetail horsetails horsier horsiest
horsing hosanna hosier hosiers hosing hospice hospices hospital hospitals hosteler hostelers
hostelries hosting hostler hostlers hotbed hotbeds hotelier hoteliers hotness hotplate hotplates
hotted hottest housecoat hove hovel hovels hows hued iamb iambs iceboat iceboats iceman icemen icier
iciest iciness ilea ilia ills imago imagoes imbalance imbalances impala impalas impale impales
impanel impanels impart imparts impasto impel impels impersonal impersonator impiety implant
implants implore implores importable importance important importer importers impose imposer imposers
imposes impost impostor imposts impotence impotency impotent imprecise impreciseness impression
impressions imprint imprinter imprinters imprints imprison imprisons inamorata inamoratas inane
inaner inanest inapt incapable incarcerate incarcerates incarnate incarnates incense incest inchoate
inchworm inchworms incise incises incisor incisors incite inciter inciters incites incoherent
incomer incomers incomparable incorporate incorporates incorporeal incorrect increase inebriate
inept inerrant inertial infarct infect infer infertile inflect inflict infra ingest ingot ingots
ingrate ingrates inhabit inhaler inhere inherent inheres inheritable inmate inmates inmost innate
ins insane insaner inseam inset insets inshore insole inspector inspectors instance instanter instar
instate instep insteps intenser inter interact interacts intercept interceptor interceptors
intercepts intercessor intercessors intercessory intercity intercom intercoms interest interests
interface interfere interfile interim interior interiors interlace internee internees internet
interpose interposes interpret interprets interracial inters intersect intersects intersperse
intersperses interstice interstices interwar intone intoner intoners intones intractable intranet
intranets intrans intro introit introits intros introspect introspects ioctl ionic iota iotas ire
irenic ironic ironies ironstone ironware irritable islet islets ism isms isobar isomer isomeric
isomers isometric isometrics isotherm isotope italic itchier iterate iterates iterator iterators
labia laboratories laborer laborers lac lacerate lacerated lacerates laceration lacerations lacier
laciest lacrosse lactate lactates lactation lactose lade laded laden lades laetrile lager lagers
lain lam lama lamas lambaste lambent lame lamebrain lamebrains lamer lamers lames lamest lamina
laminae laminar laminate laminates lampoon lampoons lams lanai lanais lancer lancers lancet lancets
lander landowner landowners languor languors lapin lapins larboard larboards larcenist larch larches
largeness largess largish largo largos lariat lariats larva larvae lase lased lases lass lasses
lassie lasso lassoed lassos latecomer latecomers lateness latent lath lathe lathed lathes laths
latices latish latrine latrines lats lattice lattices laud lauds launder launderer launderers
launders laundress lav lave laved lavender lavenders laves lavs lea leach leached leaches leaden
leafier leanest leanness leaper leapers leas leaser leasers leaven leavened leavens leaver leavers
lech leched lecher lechers leches lecithin lectern lecterns ledger ledgers lee leech leeched leeches
leer leered leerier leeriest leers lees leeward leewards lefter legacies legalese legate legatee
legatees legates legato legatos legislate legislates legislator legislators legit legless lei leis
lender lenders lento leotard leotards leper lepers lepta lepton leptons lesbian lesion lessee
lessees lessen lessened lessens lesser lessor lessors lest lethal lethargic letterer letterers levee
levees lewd lewder lewdness lib liberate liberator liberators libertarian libertine librarian
libretto librettos licit lief liefer liege lieges lien liens lifer lifter ligate ligates lightest
lilo lilos lilt lilts limber limbers limbo limbos limn limns limo limos limper limpest limpet
limpets lino lintier lira lire lisle lisper lispers litchi lite literate literates lithe lither
lithest litotes littler littlest littoral littorals loader loaders loam loamier loamiest loaner
loaners loath loathe loathed loather loathers loathes loathsome loaves lob lobar lobs locale locales
location locations locator locators loci loco locos lode lodes lodestar lodestars lodger lodgers
loge loges logical logier logiest loin loins loiter loiters lolcat lolcats loo loon loonie loonier
loonies looniest loons loopier loopiest loos looser loosest looter looters lop lope lopes lops loris
lorises lorn lorries lotteries lotto loudness lounger loungers lour loured lours louse loused louses
lowed lowness ludo lug luge luges lugs lunge lunges mac macabre macaroni macaronis macaroon
macaroons macaw macaws mace macerate macerates macerating maceration maces mach machete machetes
machinate machinates macho macing macro macron macrons macros macs maestro maestros mag magi
magistrate magnate magnates magnesia magnetic magneto magnetos mags mahoganies mailer mailers
maintop maintops malaise malaria malice maltier maltiest maltose maltreat maltreats manacle manacles
manatee manatees manege manga mange manger mangers mangier mangiest mangoes mania maniac maniacal
maniacs manias manic manics manila manioc maniocs manlier manliest manorial manse manta mantas
mantes mantis mantra mantras mar maraca maracas maraschino marathon marathoner marathoners marathons
marcher marchers marching margarine margarita margaritas marge maria marinara marinate marinates
marital marl marlin marlins marriage marriages marries marring marrow marrows mars marshal marshals
marshier mart marten martens martian martians martin martinet martinets martins marts mas mascara
maser masers masher mashers mashing masonic massacre mastering mastic masticate matching matchless
mater material materials maternal maters mating matins matriarch matriarchs matrices matron matrons
matte mattes mattress maw maws meager meanest meanie meanies measles meatier meatiest meatless mecca
meccas mechanic mechanics meg mega megastar megaton megatons megawatt megawatts megs meh meiosis
meiotic melee melees menage menages menial menials menisci menorah menorahs mensch menses menswear
mentalist meow meowing meows mercer mercers merchant merchants mercies merest merganser merger
mergers merino merinos merrier merriest merriness mesa mesas mescal mescalin mescals meshing meson
mesons messier messiest messy meta metabolic metacarpal metacarpals metacarpi metatarsal metatarsi
metatheses mete meteoric meteorite meteorites metering metes methane meths metier metiers meting
metric metrical metrics metro metropolis metropolitan metros mettle mew mewing mews mic mica micro
microbe microbes microloan microloans micron microns micros mics mien miens migrant migrants mil
milepost miler milers mils milt milts minaret minarets mincer mincers mini minis minister ministers
ministry minority minster minsters minstrel mintage minter minters mintier mintiest minty mirage
mirages mire mires mirier miriest miry mischance miscreant miseries mishear misinterpret
misinterprets misplace misprint misprints misreport misreports misrepresent misrepresents missioner
missioners misspent misstep missteps mistier mistiest mistiness mistral mistreat mistress mistype
mistypes mite miter miters mites mitoses mitosis mitotic mitt mitts moaner moaners mobster moccasin
mocha mohair moi moieties moiety moil moils moire moires moistener moisteners moister moistest
moistness molest molestation molester molesters molests molt molten molter molters molts monarchic
monarchies monarchist monarchs monastic monastical monetarist monger mongers monies monist monists
mono monocle monocles monorail monorails montage montages moo mooch moocher moochers mooches
moonscape moos moot moots mope moper mopers mopes mopey mopier mopiest moraine moraines moralist
morass moreish morel morels morn morns morose mortaring mortise mortises mosey
moseys mosh moshes moshing mossier mossiest mossy mot mote motes motet motets mothering motherless
motile motiles motlier motliest motorcar motorcars motorist mots mottle mottles mottoes mower mowers
mowing myopic mysteries mystic mystics naan naans nacho nachos nacre nacreous nae nagware nah naif
napalm napalms nape napes narc narcoses narcotic narcotics narcs narration narrations narrator
narrators narrower narrowest narrowness nasal nasals nascent nastier natal natch natter natters
nattier nave navel navels naves neap neaps nearness nearshore neaten neatens neath necessities
necessity necropolis necroses necrosis necrotic nectarine nectarines nee needful needless negate
negates neigh neighs nelson nelsons nemeses nemesis neocon neocons neonate neonates neoplasm
neoplastic nephrite nephritic nepotism nepotist nepotistic nepotists nerd nerds nether netter
netters neural neuronal neuroses newcomer newcomers newel newels newest newfangled newfound newness
newsdealer newsdealers newsier newsreader newsreaders newsreel newsreels nib nibs niceties nicety
niftier nigh nigher nighest nightmare nightmares nightwear nimbler nimblest nisei nit niter nitrate
nitrates nitrite nitrites nitro nits nob nobler noblest nobs nodal noddle noddles nodular nodule
nodules noel noels noes noisier noisiest noisome nonage nonages nonce nonstarter nonuser nonusers
noose nope northeast northeaster northeastern norther northern northerner northerners northers
nosebleed nosecone nosh noshed nosher noshers noshes nosier nosiest nosy notarial notaries notate
notated notates notation notations nous nova novae novas nowise nowt nth nude nuder nudes nudest
nurser nursers nus nutcase nutted nutter nutters oared oaring oarsman oarsmen oases oaten oats
obeisant obese obi obis obit obits oblate oblation oblations oboist observant observer obstacle
obstetric obstetrical obstinate obverse ocarina ocarinas occurred oceanic ocelot ocelots ocher octal
octane octanes octet octets odder oddest odorous ogle ogled ogler oglers ogles ogreish ogress ohm
ohms oho ohs oilcan oilcans oilman oilmen olden oldness oldster oldsters ole oleander oleanders oleo
oles oligarch oligarchs omega omegas omicron omicrons oneness onerous oneself onetime onrush
onscreen onshore onstage onus onuses onward ooh oohed oohs oops ope opencast openest operatic
operation operational operations operator operators operetta operettas opes opiate opiates opine
opines ops optic optical optics optima optimal optimist optimists optional orangeness orangeries
orate orated orates orating oration orations orator oratorical oratories orators orbital orbitals
orbiter orbiters orc orchestra orchestral orchestras orchestrate orchestrates orchestration orcs
ordure organism organist orgasm orgasmic orgies oriel oriels oriental orientate orientates
oriole orioles orison ornerier orneriest ornery orotund orris orrises oscillate oscillates osier
osiers osmotic osprey ospreys ostler ostlers otherness otherwise otiose ottoman ottomans ouch ours
oust ousted ouster outdo outdoes outdone outed outrace outraced outraces outran outre outreach outs
outscore outscored outset outshone outta ova ovate overate overbear overbears overeat overeaten
overeats overhand overhanded overhands overhead overheads overhear overheard overhears overheat
overheated overheats overladen overland overran overrate overrated overrates oversea oversee
overseen overseer overshare overshared overt owed owing owned pacer pacers pacesetter pacesetters
pacier paciest pacifier paean paeans pager pagers pah palatinate palatinates palatine palatines
paler palest palish pall pallor palls palmate palmetto palmettos palmier palmiest palmist
palomino palominos palsies paltrier paltriest panacea panaceas panache panama panamas pancreas
panelist panorama panoramas panoramic pantie panties panto pantos pantries par para parable parables
parabola parabolas parabolic paracetamol paracetamols paramecia parametric paranoia paranoiac
paranoiacs paranormal paras parasite parboil parboils parch parches pare parental parer parers pares
pareses paresis parfait pariah parietal parish parishes parlance parliament parliaments parlor
parlors parolee parolees parries pars parse parsec parsecs parser parses parson particle particles
parties partisan pas pascal passe passel passer pastern pastiche pastiches pastie pastier pasties
pastiest pastille pastilles pastime pastoral pastorate pastrami pastries patchier patchiest pate
paternal paternalism paternalist pates pathetic pathless pathos patience patina patinas patine
patois patriarch patrician patriot patriots patrolman patrolmen patroon patroons patsies patter
patters patties peaceable peachier peachiest peahen peal peals pearlier pearliest peatier peatiest
pecs pectin pectoral pectorals pee peeler peelers peen peens peerage peerages peeress peerless pees
pelagic pelf pelt pelts penal pence penetrable penile penis penises pent pentacle peon peonies peons
peony per percale percales percentile percolate percolates percolation percolator percolators
perfecta perfecter perfectible pergola pergolas perigee perigees perihelia perimeter perimeters
perinatal perinea perish perishes perm permission permissions perms peroration perorations
persistence persistent persona personal pert pertain pertains perter pertest pertness peseta pesetas
peso pesos pessimist pestle pestles pesto peter peters petiole petioles petition petitioner
petitioners petitions petrel petrels petticoat petticoats pettier pettiest pettiness pettish petty
peyote phage phages phalli phallic pharisee pharisees phat phi phial phials philter philters phis
pianola pianolas piaster piasters pic pica picante picot picots pics piety pilaf pilaster pilasters
pilfer pilferer pillage pillager pillagers pillages pimento pimentos pimiento pimientos pinata
pinatas pincer pincers piney pinfeather pinier piniest pinsetter pinsetters pinto pintos piranha
piratical pismire pismires pissers pissoir pissoirs piste pistes pistol pistols pita pitas pith
pithier pitiable pities piton pitons pitta pittance pittances pittas placation placebo placebos
placenta placentas placer placers plaice plainer plainest plaint plaints plait plaits planar planer
planers plantar planter planters plash plashes plat platelet platelets platen platens platonic
platoon platoons plats pleasant pleb plebe plebeian plebs plectra pleonasm plethora pliant plies
plight plights plinth plotter plotters poacher poachers poesy poetaster poetasters poetess poetesses
poetical poi pointier pointiest pointy poisoner polecat polecats polemic polemics polestar polestars
policeman polio polios polisher polishers politer politesse politest pollster pollsters polonaise
pols poltergeist poltergeists pom poms pone pones ponies poo poorest poos
porcelain porcelains porcine porgies portable portables portage portages portent portents portico
porticoes portiere portieres portlier portliest portrait portraits posher poshest posies posit
positron posits poss posse posses posterior posterity posthaste postie posties postmen postnatal
posy potable potables potash potatoes potboiler potboilers potency potent potential potentials
pother pothers pottage potteries pottier potties pottiest pottiness potty praetor praetorian
praetors pram prams prancer prancers prat prate prater praters prates prats prattle prattler
prattlers prattles preacher preachier preachiest precast preciosity precis preciseness preciser
precisest precision preemie preemies preen preens prefab prefabricate prefect preferable preference
preferential preheat preheats prelate prelates prelim prelims premarital premier premiere premieres
premiers premolar premolars prenatal presage presages prescient presence presences presenter
presenters preset presets presort presorts presser pressers pressie pressies pressmen prestige
preteen preteens pretense pretenses preterit preterits preterm pretest pretests pretrial pretrials
prettier pretties prettiest prettiness priceless pricey pricier priciest prier priers pries
priestess prig prigs prim primal primer primers primness primrose primroses princelier princess
princesses printable prion prions prioress prioresses priories priority priory prisoner prisoners
prissier prissiest prissy pristine prithee probate probates probation probational probationer
probationers problematic procaine proclaim proclaims proclamation proclamations procrastinate
procreation proctor proctors prole proles proletarian proletarians proletariat prom promo promos
promoter promoters proms pronto prorate prorates prosaic proscribe prosier prosiest prostate
prostates prosthetic prostrate prostration prosy protean protection protections protector protectors
protege protegee protegees proteges protester protesters protract protraction protracts psalm
psalteries psi psis ptomaine ptomaines pyre pyres pyrite pyrites rabies racegoer racegoers racehorse
racehorses raceme racemes racial racier raciest racing racism racist racists raconteur raconteurs
rad radon rads raga ragas ragtime ragweed ragwort rah raiment raincoat raincoats rainier rainstorm
rainwater raiser rallies rambler ramblers ramen ramie rampant rampart ramparts rancor rancorous rand ranee
ranees rangier rangiest ransomer ranter ranters rapier rapiers rapine rapt rarebit rarebits rareness
rarer rarest raring rasher rashers rashest rashness rasp raspier raspiest rasps raster ratchet
ratchets rater raters ratifier rational rationale rationales rationals ratline ratlines rattan
rattans ratted ratter ratters rattier rattiest rattlebrain rattlebrains rattler rattlers rattrap
rattraps ravel raveled ravels raver ravers rawer rawest rawness reachable reaching reactant
reactants reacting reaction reactions readable readout readouts reagent reagents realer realest
realism realist realists realness ream reamer reamers reaming reams reanimate reanimates reaper
rearing rearm rearming rearmost rearms rearrange rearranges rearrest rearrested rearresting reascend
reascends reasonable reasoner reasoners reassert reassess reassessed reassure reassured reattach
reattaches reattain reattains rebirth reboil reboils reboot reboots reborn rec recant recantation
recantations recanted recants recast recasting recasts recce recces recede recedes recenter
recentest reception receptionist receptionists receptions receptor receptors recession recessions
recharge recharges recharter rechartering recharters rechristen recipient recipients reciter
reciters reclamation recliner recolor recolors recompense recompenses recon reconnoiter reconnoiters
recons reconstruct recontact recontacts recopies recopy recreant recreants recreate recreates
recreating recreation recreations recross recrosses rectal rectifiable rectifier rectilinear recto
rector rectories rectors rectory rectos recur recurs redact redactor redactors redacts redbreast
redcoat redcoats redcurrant redcurrants redden reddens redder reddest redhead redheads redness redo
redoes redolence redolent redone redraw redrawn redraws redress redrew reds reecho reechoed reechoes
reechoing reefer reefers reelect reelects reemerge reemerges reenact reenacted reenacts reenter
reenters reentries reentry reeve reeves ref reface referable referee reference referent referential
referral referrals referred refile refiner refit reflate refold refolds reforge reforged reforges
refract refs refuel refueled refuels refuge refugee refugees refuges refusal refusals regale regales
regardless regather regathers regatta regattas regent regents regime regimen regimens regiment
regiments regimes register registrar regrade regrades regress regressed regrew reground regrow
regrown regrows regrowth rehab rehabs rehang rehangs rehear reheard rehearing rehearings rehears
rehearsal rehearsals rehearse rehearsed rehearses rehearsing reheating rehire rehires reimpose
reimposes reincarnate reincarnates reinfect reinsert reinserts reinspect reinspects reinstate
reiterate reiterates relapse relapses relatedness relater relaters relation relations relearn
relearned relearns relegate relegates relevant reliance reliant relies relight relights reline
relist relists relocate relocated relocates relocation rem remap remaps remarriage remarriages
remarries remaster remastering remasters rematch rematches remelt remelts remigrate remigrates
reminisce reminisces remiss remission remissions remoteness remoter remotest rems renal rename
renames renascent rend rends renegade renegades renege reneged reneger renegers reneges renewal
renewals rennet renovate renovated renovates renter renters reoccur reoccurs reorder reordered
reorders reorg reorged reorgs reorient reorients rep repaint repaints repairable repairman reparable
reparation reparations repartee repast repasts repeal repeals repeatable repeater repetition
repetitions repine repines replant replants replete repletes replicate replicates replicator
replicators replies repose reposes represent represents repress represses repression repressions
reprice reprices reprint reprints reprisal reprise reprises reprocess reprocesses reps reptilian
reran reread rereads rerun reruns resale resales resat rescission reseal resealed reseals research
researcher researches researching resection resections reseed reseeds resell resells resend
reserpine resettle resettles resew resewed resewing resewn resews reshape reshapes reship reships
resister resisters resistor resistors resit resits resold resole resoled resoles resolver resonance
resonant resonate resonated resonates resonator resorption resorting resound resounds resow resowed
resowing resown resows respecter respecters respell respells respire respires respite respites
response responses restate restates resting restitch restitches restless restoration restorer
restoring restrain restrainer restraint restrict restriction restrictions restricts restring
restroom restrooms retailer retainer retainers retarder retarders retch retched retches retching
reteach reteaches reteaching retell retells retention retest retests reticent retie reties retina
retinal retinas retiree retirees retirement retirements retold retool retools retort retorts retouch
retrace retraces retracing retract retraction retractions retracts retrain retrains retread
retreaded retreads retrench retrenches retrial retrials retries retrod retrodden retrospect
retrospects retry retsina retype retypes reuse reused reuses rev revel reveled reveler revelers
revels reverb revere revered reverend reverends reverent reveres revers reversal revert reverted
reverts revolt revolted revolts revs rewarm rewarming rewarms rewash rewashing rewed reweds reweigh
reweighs rewire rewires reword rewords rewound rewrite rewrites rewrote rhea rheas rheostat
rheostats rhetoric rhinestone rhinoceros rho rhos rial rials ricer ricers richest ricochet ricochets
ricotta rife rifer rifler righter rightest righto rigor rigors rile riles rill rills rime rimes
ringer ringers ringmaster ringworm rioter rioters riparian ripeness riper ripest riposte ripostes
riser risers risotto rissole rite rites roach roached roaches roaching roadbed roadbeds roadhouse
roadrunner roadrunners roadster roamer roamers roaming roan roans roarer roarers roaring roasting
robotic robotics rococo roe roes roger rogered rogers roil roils roister roisterer roisters romaine
romaines roman romancer romancers romantic romantics romeo romeos romp romper rompers romps rondo
rondos rood roods roomer roomers roomette roomettes roomier roomiest rooter rooters rootless rootlet
rootlets roper ropers ropier ropiest ropy roseate rosewater rosier rosiest rosin rosiness rosins
rota rotaries rotas rotation rotational rotations rote rotisserie rotisseries rotted rottener rotter
rotters rotund rotunda rotundas roue roues rouge rouged rouges roundel roundels rounder rounders
roundest roundness rouse roused rouses roust rousted rout routs rove roved roves rowan rowans rowed
rowel roweled rowels rower rowers rowing ruched rudeness ruder rudest rue rued rues rundown rundowns
rune runes runnel runnels runt runts ruse ruses rusher rutted sable sabot sabra sac saccharin
saccharine sacerdotal sachem sachems sachet sachets sacra sacrament sacramental sacredness sacrilege
sacrileges sacs saddler sades sadhu sadness sager sagest sago sailboat sailcloth saith salaam salami
saleroom salerooms salesgirl salesroom salient sallies salter saltest saltier saltiest saltine
saltpeter salve salved salver salvo samba samosa sampan sampler sanction sandbar sandcastle
sandcastles sander sanders sandlot sandlots saner sanest sangria sans sapient saran sarcasm sarcoma
sarcomas sarge sarges sari saris sarnie sarong sarongs sartorial sass sassed sasses satanic
satanical sate sated sateen satellite satellites sates satiable satiate sating satori satrap saute
savable savant saver savor savored sawed sawing scab scad scads scag scags scalar scalars scalene
scalier scaliest scalpel scalpels scalper scalpers scam scamp scampi scams scandal scandals scanner
scant scanted scanter scantier scants scarab scarcer scarcest scarecrow scaremonger scarier scariest
scaring scarlatina scarp scarper scarps scarred scarring scat scathing scats scatted scatterbrain
scattershot scenario scentless scepter scepters schema schemata schematic schemer schemers scheming
schist schlep schleps schmo schmoes schoolmaster schoolmate schoolmates schooner schwa scientist
scientists scion scions scissor scleroses sconce scoot scooted scoots scorcher scorchers scorching
scorecard scoreless scoring scorner scorners scorpion scotch scotched scotches scotching scotchs
scourer scouter scow scrag scrags scram scramble scrambler scrams scraper scrapie scratchier
scratching scrawnier screamer screamers screaming scree screeching screed screeds screenshot
screenshots screes screwier screwing scribal scrim scrimp scrimps scrims scrip scrips scrod scrog
scrogs scrota scrotal scrunch scrunched scud scutcheon seabed seaboard seaborne seacoast seacoasts
seahorse seahorses sealant sealants sealer sealers seaman seamen seamier seaming seance seances sear
searcher searchers searching seared searing sears seashell seashore seashores seasonal seating
seatmate seatmates seawater seborrhea secant secants secede secedes secession seconder seconders
secretariat secrete secretes secreting secretion secretions secretory secs sect sectarian sectaries
sectional sects sedate sedated sedateness sedater sedates sedge seedbed seedcase seedcases seeder
seeders seedless seeing seeming seep seepage seeps seer seers seethe seethed seethes seething segue
segued segues seine seiner seiners seines seismic selectness selector selectors sellotape sellotapes
semantic semen semester semesters semi semicolon seminal semiotic semiotics semipro semipros semis
semitone semitones semolina senatorial seniority senna senor senora senoras senorita senors sens
senseless sensory sensual sentence sentience sentient sentries sepal sepals separation separator
sepia sepsis septa septet septets septic seraglio seraglios serape serapes seraph seraphic seraphs
sere serenade serenaded serenades serener serenest serenity serer serest serf serfs serge sergeant
serotonin serous serrate serrated serration servo sett settee settees setter setters setts sever
severer sewage sewed sewerage sewing sewn shad shads shag shags shallot shallots shalom shalt sham
shaman shamanic shaming shams shapelier shapeliest shareable sharer sharers shareware sharia sharing
sharpest sharpie sharpies shaven shaver shearer shearers shearing sheave sheaved shebeen sheen
sheenier sheerer sheerest sheering sheerness sheeting sheila sheilas shellac shellacs sheller shelve
shelved shew shewing shewn shier shies shiest shill shills shim shiner shire shires shirr shoal
shoaled shoals shoat shoats shod shoeing shoelace shoelaces shoetree shoetrees shoo shooed shoos
shooter shooters shootout shoring shorn shortage shortages shortbread shortcut shortest shorties shorting
shortlist shortness shouter showering showier showing showman showmen showtime shredder shrill
shrillest shrills shroud shun shunt shunted sic sics sienna sightseer sigma signer signet signor
signora signore silage silt silts sim simony simper simpers simpler simpleton sims sincerer
sincerest sincerity sine sines sinew singe sinister sinner sire sires sirrah sirree sis sisal sises
sitar sitars sitcom sitcoms slag slags slanderer slanderers slanderous slash slashed
slasher slashers slashes slat slather slathered slathers slats slattern slave slaved slaver slavered
slaw sledder sledge sledges sleeper sleepers sleepier sleepiest sleight sleights slenderer
slenderest slew slewed slews slicer slicers slier sliest slighter slightest slipcase slitter slob
sloe sloes slog slogs sloop slop slops slosh sloshed sloshes sloven sludge slue slued slues slung
slur slurred slurs smarten smartest smarting smasher smearier smearing smelt smelter smelters smelts
smirch smite smites smitten smooch smooches smoother smoothest smote smother smothering smothers
snafu snafus snarf snarfed snarfs snarlier snatch snatched snatcher snatchers snatches snipe sniper
snipers snipes snit snitch snits snog snogs snood snoop snooper snoopier snoot snootier snorer
snorers snorter snorters snot snots snottier snotty snowier soapier soapiest soaring soberer
sociable societal societies sod sodden sods soever soigne soignee soiree soirees sol solaria solder
soldered solderer solderers solders sols solstice solvent solver somatic somber sombrero somerset
somersets something somewhat sonatina songwriter sooth soother soothers sootier sop sophist sops
sorcerer sorceress sorcery sorehead soreheads soreness sorer sorest sorrel sorrels sorrier sorriest
sorriness sorta sorter sorters sortie sorties sorting sot sots sottish sou sounder sounders sourer
sous souse soused southern sowed sower sowers sowing sown spaceman spacer spacers spacial spacier
spaciest spaghetti spam spar sparer sparest spars sparse spartan spat spate spates spathe spathes
spatial spats spatter spatters spearmint spec specie specimen specimens specs spectate spectates
spectator spectators specter specters spectra spectral spectrometer spectrometers speller spellers
sperm sperms spherical spicier spiciest spiciness spiel spiels spies spigot spigots spillage
spillages spinet spinets spinier spiniest spinster spinsters spiny spiracle spiracles spirea spireas
spirochete spirochetes spiry spit spits spittle spittoon splashier splatter splatters splice splicer
splicers splices spline splinter splosh splotch splotches splotchier splotchiest spoilage spoiler
spoilers spoor sporran sportier sportiest sportiness sportsmen spotlight spotlights spotlit spotter
spotters spottier spottiest spottiness spotty sprat sprats sprier spriest sprinter sprinters sprog
sprogs spry spryness sriracha stab stableman stabler staccato staccatos stag stagecoach stagier
stagiest stags stalemate stalemates staleness staler stalest stamen stamper stanch stanched stancher
stanches stanchion standard standee standees stander standers standout staph starboard starchier
starchiest starching starer starers staring starless starlight starred starrier starring stat
statehood statelier stateliest stater stateroom staterooms stationer stats staunch staunched
stauncher stave staved stead steads stealthier stealthiest steamboat steamier steaming steelier
steeliest steepen steepens steeper steepest steepness steerable steerage steering steersmen stein
steins stemware steno stenos stenosis stentorian stepsister stepson stepsons stereotype stereotypes
sterile sterner sternest stet stets stetson stetsons stevedore stewing sties stigma stigmata stile
stiles stiletto stilettos stiller stillest stinger stint stints stirrer stoat stoats stogie stogies
stoic stoical stoicism stoics stolon stomacher stomachers stomaching stomachs stoner stoners
stoneware stonier stoniest stony stoplight stoplights stories storing stormier stormiest storminess
storming stouter stow stowage stowing straddle straddler straight straighter straightest straights
strainer straiten stranger strata stratagem strategic strategics strategies strategist strati
strawing streamer streamers streaming streetcar streetcars streetlight streetlights strep
streptomycin stretcher stretchers stretchier stretchiest strew strewing strewn strewth stria striae
stricter strictest strictness stringer stripey striptease stripy strobe stronger strop strophe
strophes strophic strops strove stucco stuccoed stud stun stymie stymies styptic styptics succor
succored suds sued suede suet sulfa sunder sunders sundown sundowns sunflower sunflowers sunhat
sunned surer surgeon surgeons surreal surrender surrenders svelte svelter swag swags swain swami
swanned swansong sward swards swarming swarthier swat swatch swath swathe swathing swatter swearer
swearers swearing sweatier sweating swede swedes sweetcorn sweetheart sweetie sweetmeat swig swinger
switcher swot swung sync syncope syncs synopses synopsis synoptic sysop sysops systemic systemics
tabernacle tabla tablas tablespoon tabletop tabletops taboo taboos tabor tabors tachometer
tachometers tacit tactile tactless tad tads taiga taigas tailbone tailbones tailcoat tailcoats
tailless tailpiece taint taints talc talebearer talebearers tali talisman tallest tallier talliers
tallies tallish tam tamable tamale tamales tamer tamers tamest taming tamp tampon tampons tamps tams
tanager tanagers tang tangier tangs tanner tanneries tanners tannest tantra tapas tapeline
tapestries tapioca tapir tapirs taproom taprooms taproot taproots tare tared tares taring tarmac
tarmacs tarn tarnish tarns taro taros tarot tarots tarp tarpon tarpons tarps tarragon tarragons
tarred tarrier tarries tarriest tarring tarsal tarsals tarsi tartar tartaric tartars tarter tartest
tartiest taser tasered tasering tasers taster tasters tastier tastiest tat tatami tatamis tater
taters tats tatter tatters tattie tattier tatties tattle tattler tattlers tattles tau taunter
taunters taus taut tauten tautens tauter tawnier teachable teaching teachings tealight tealights
teaming teamster teamsters teargas tearier teariest tearing tearoom tearooms teasel teasels teasing
teaspoon teat teatime teatimes teats tech techie techies techno technocrat technocrats techs ted
teds tee teed teeing teem teeming teems teenier teeniest teeny tees teeter teeters teethe teethes
teetotal teetotaler teetotalers telecast telecaster telecasters telecasts telegraph telegraphic
telegraphist telegraphists telegraphs telepathic telesales telescope telescopes teller tellers
tellies temblor temblors temerity temp temporal temps tempt tempter tempters temptress temptresses
tempts tenable tenancies tench tenderer tenet tenets tenner tenners tenon tenons tenser tensest
tensity tensor tensors tepee tepees terabit terabits terminal terminals terminator terminators
terming termini termite termites tern ternaries terns terracing terrapin terrapins terrible terrific
terrine terrines terrorism terrorist terry terse terseness terser tersest tessellate testate
testates testator testators testatrices tester testers testes testicle testicles testier testiest
testimonies testimony testiness testis testy tetanus tetchier tetchiest tether tethers tetra tetras
thane thanes thawing theatrics thee thees theism theist theists thence theocracies theorem theorems
theoretic theoretical theories theorist theorists therapies therapist therapists thereat therein
theremin thereon thereto therm therms theta thetas thew thews thine thinner thinners thinnest
thirteen thirteens tho thole tholes thong thongs thoracic thornier thorniest thou thous thousand
thrall thralls threadbare threader threaders threaten threatens threepence threescore threescores
threesome threesomes throatier throatiest throb throbs throe throes throng throngs throttle
throttles thrower throwers throwing thru thrust thus thwart thwarts tibia tibiae tibial tic tics
tiepin tiepins tighter tightest tightrope tightropes tigress til tiler tilers tillage tiller tillers
timbre timbrel timbrels timbres timepiece timepieces timeshare timeworn tine tines ting tinge tinges
tings tinier tiniest tinplate tinpot tintype tintypes tinware tipsier tipsiest tipsiness tipster
tipsters tipsy tireless tiresome tiresomeness titan titans titch titches tithe tither tithers tithes
titmice titter titters tittle tittles toastier toasties toastiest toccata toccatas tocsin tocsins
toddle toddles toecap toecaps toed toeing toenail toenails toerag toerags tog together togs toiler
toilers toilette toilsome tole tolerance tolerances tolerant tolerate tolerates toleration tollgate
tollgates tom tomatoes tombola tombolas tombstone tomcat tomcats tome tomes toms tonal tonearm
tonearms toneless toner toners tong tongs tonier toniest tonne tonnes tonsil tonsorial tonsure
tonsured tony toolbar toot tooted tooter tooters toothier toothless tootle tootles toots tootsie
topcoat topcoats topee topees topi topical topless topmast topmost topsail topsails topsoil tor
torching toreador toreadors torment tormentor tormentors torments tornadoes torpor torrential tors
torsion torsional tort torte tortes tortilla tortillas tortoise tortoni torts torture tortured
torturer torturers tortures torus tosh tosser tossers tot tote toted totemic totes tots totter
totters touche touchstone tout touted touts towering towhee towhees towing townee townees townie
townies traceable tracer traceries tracers trachea tracheae tracheal tracing tracings tract
tractable traction tracts trad traduce traducer traducers traduces trainable traipse traipses
tramcar tramcars tramlines tramper trampers trampler tramplers trampoline trampolines tranche
tranches transact transaction transactor transcribe transcript transducer transect transept
transience transient transl translate translator transmit transom transpire transpolar transport
transportable trashcan trashcans trashier trashiest trashing traveler travelers traversal traverse
traversed treacheries treacle treadle treadled treadles treasonable treaties treatise treatises
treeing treeless treeline treetop treetops tremolo tremolos trenchant trencher trenchers tress
tresses trestle trestles trews trey treys triage triathlete triathletes tribesman trice triceps
tricepses triceratops trichina trichinae tricolor tricolors trier triers trifler trig trill trills
trimaran trimarans trimester trimesters trimness trinity tripe triplet triplets tripos trireme
triremes trisect trisection trisects trite triteness triter tritest trochaic trochee trochees trod
trodden trombone trombones trombonist tromp tromps trons trope tropes trophies tropical tropism
tropisms troth trounce trounced trouncer trouncers trounces trouser trove troves trow trowing trows
troy troys truer truest truncate truncated truncates tryst trysts tsetse tsetses tun tuns turncoat
turncoats turner turners tush tut tuts twain twang twangier twangs twas twee tween tweet tweeter
tweeters tweets twiner twiners twinge twinges twit twits typeset typesets typist typists typo typos
tyro tyros ulna ulnae ulnar unanswered uncased uncharted unchaste unchaster underact underacts
underage undercoat undercoats underflow undergo undergoes undergone undersea underseas undershoot
undershot underwear undoes undone undress unearned unearth unearths unease unfed unforeseen unheard
unhorse unhorsed unladen unlearn unlearned unlearns unrated unread unreel unreeled unreels
unreleased unsafer unscathed unscratched unseal unsealed unseals unseasoned unseat unset unshod
unsnarl unsnarled unsnarls unsold unsorted unstated untasted unto untrod unwaged unwed unworn urea
urethra vale vales valor vandal vandals vane vanes varlet varlets vars vaster veal veer veered veers
vela velar velars veld velds venal vend vended vends veneer veneers venerable venerate venerated
venerates venereal ventral verbal verbals verbena verbenas verbose verboten verdant vernal versa
verso vert vertebra vertebrae vertebral vestal vetoes vole voles vols volt volts wad wader waders
wadge wadges wads wagerer wagerers wagoner wagoners wain wains wainscot waldo waldoes waldos wale
waled wales wan wanderer wanderers wane waned wanes wangle wangled wangler wanglers wangles wanner
wanness warder warders wardress ware wares warhorse warier wariest warlord warlords warmest warming
warmish warmonger warmongers warrant warranties warrants warred warren warrens warring warthog
warthogs wartier wartiest wartime washier washing washrag wast wastage wasting watcher watchers
watching watchman watchmen waterier wateriest watering watt wattage watts weal weals wean weaned
weans wearer wearers wearier wearies weariest wearing wearings wearisome weathering weatherman weds
wee weeder weeders weedless weeing ween weened weens weer wees weest weir weirs weld welder welders
welds wen wench wenches wend wends wens wets wetter wetters wham whams whats whatsit wheaten
wheatgerm whee whence whens whereat wherein whereon whereto wherries whet whets whim whims whinge
whinger whingers whinges whir whirs whist whit whiten whitener whiteners whitens whiter whitest
whits whoa whom whoring wiener wieners wigeon wight wights winch winches winger wingers wino winos
winsome winsomer wiseacre wisher wist withe wither withers withes witter witters woad wodge wodges
woeful woefulness wold wolds womanish wonderful wonderfulness wont wordage wordless wormier wormiest
worming worrier worriers worries worriment worsting wort worthier worthies wot wotcha wounder wraith
wraiths wrangler wranglers wrasse wrath wreathe wreathes wreathing wrest wresting wretch wretches
wright wrights wring wringer wringers wrings writ writhe writhes writs wronger wrongest wrongful
wrongfulness wrongness wroth wrung wuss yen yens yeomen yep yeps yer yeses yest yeti yetis yin yip
yipe yips yon yore
