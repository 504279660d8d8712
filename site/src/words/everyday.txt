abacus abandon abbey abbeys abide abides abiding ability able aboard abolish about above abrupt
absence absent absented absolute absorb absorbs absurd abyss academic academy accent accents accept
accepted accepts accident acclaim accordion account accountant accounted accounts accurate ace aces
ache ached aches achieve achieved acid acidic acids acorn acorns acquire acre acres acrobat
acrobatic acrobats acronym across acrylic act action actions active activity actor actors actress
actresses acts actual actually acute acutes adapt adapted adapter adapts add added adding addition
address adds adept adjust admiral admiration admire admired admirer admires admiring admit admits
adopt adopted adopts adore adored adores adoring adrift adult adults advance advanced adventure
adventurer advice advise advised adviser advises aerospace affair affairs affect affection affects
afford affords afloat afoot afraid after afternoon aftershave again against age aged agency agenda
agendas agent agents ages agile aging ago agony agree agreed agrees ahead aid aided aiding aids
ailing aim aimed aiming aimless aims air aired airing airline airlines airmail airport airports airs
airship airy aisle aisles ajar alarm alarmed alarms albatross album albums alchemy alcohol alcove
alcoves ale alert alerted alerts ales algae algebra alien aliens align aligned aligns alike alive
all allergy alley alleys allied alligator allow allowed allows alloy alloys ally allying almanac
almanacs almond almonds almost aloe aloes aloft alone along aloof aloud alpine alpines already also
altar altars alter altered alters although alto altos amateur amaze amazed amazes amazing ambassador
amber ambition ambulance ambush amend amended amends amethyst amid amiss among amount amounts ample
amulet amulets amuse amused amusement amuses amusing anagram anagrams analogy analysis analyst
anatomy anchor anchored anchors anchovy ancient ancients and android angel angelfish angelic angels
anger angered angers angle angled angles angling angrily angry animal animals animation ankle ankles
announce annoy annoyed annoys annual annuals another answer answered answering answers ant antelope
antenna antennae anthem anthems anthill anthills antique antler antlered antlers ants anvil anvils
any anymore anyone anything anytime anyway anywhere apart ape apes apology apostrophe app apparent
appeal appeals appear appeared appears appetite appetizer applaud applause apple apples applesauce
appliance appliances applied applies apply appoint appreciate apprentice apps apricot apricots apron
aprons apt aqua aquatic arc arcade arcades arch arched archer archers archery arches architect
archive arcs ardent are area areas arena arenas argue argued argues arguing argument arid arise
arises arising arithmetic ark arks arm armadillo armband armed armor armored armors arms army aroma
aromas arose around arrange arranged arranges array arrayed arrays arrest arrested arrests arrival
arrivals arrive arrived arrives arriving arrow arrows art artichoke article articles artisan artist
artistic artists arts artwork ascend ascends ascent ascents ash ashamed ashes ashore aside asides
ask asked askew asking asks asleep asparagus aspect aspects asphalt aspirin assert asserted asserts
asset assets assign assignment assigns assist assistant assists assume assumed assumes assure
assured assures asteroid astray astronaut astronomy ate athlete athletes atlas atlases atmosphere
atom atoms attach attached attaches attack attacks attempt attend attends attic attics attire
attires attitude attract attractive auburn auction audible audience audio audit audited audition
audits aunt aunts aura auras author authored authors auto autograph automobile autos autumn autumns
avalanche avatar avatars avenge avenged avenges avenue avenues average aviator avid avocado avoid
avoided avoids awaited awake awaken awakens awakes award awarded awards aware away awe awes awful
awhile awning awnings awoke axis axle axles babied babies baboon baboons baby babysit bachelor back
backbone backed backing backs backstage backstroke backup backups backyard bacon bad badge badger
badgers badges badly badminton baffle baffled baffles bag bagel bagels bagged bags baguette bailed
bait baited baiting baits bake baked baker bakeries bakers bakery bakes baking balance balanced
balances balcony bald balded balding balds bale baled bales baling ball ballad ballads balled
ballerina ballet ballets balloon balloons ballot ballots ballroom balls balmy bamboo ban banana
bananas band bandage banded bandit bandits bands bang banged bangle bangles bangs banish banjo
banjos bank banked banker bankers banking banks banned banner banners bans banter bantered banters
bar barbecue barber barbers barbershop bare bared barely bares bargain bargains barge barged barges
barging baring bark barked barking barks barley barn barns barnyard barometer baron barons barrel
barreled barrels barren barrens barrier barring bars barter bartered barters base baseball based
basement bases bash bashed bashes bashful bashing basic basics basil basin basing basins basis bask
basked basket basketball baskets basking basks bass basses bassoon bat batch batched batches bath
bathe bathed bathes bathing bathrobe bathroom baths bathtub baton batons bats batted batter
batteries batters battery batting battle battled battles bauble baubles bay bays beach beached
beaches beachfront beacon beacons bead beaded beads beady beagle beagles beak beaker beakers beaks
beam beamed beaming beams bean beanbag beaned beans bear beard bearded beards bearing bears beast
beasts beat beaten beating beats beautiful beauty beaver beavered beavers became because beckon
beckons become becomes becoming bed bedded bedding bedrock bedroom bedrooms beds bedside bedspread
bedtime bee beech beeches beef beefsteak beefy beehive been beeped beer beers bees beet beetle
beetled beetles beets before beg began beggar beggars begged begin begins begs begun behalf behave
behaved behaves behavior behind beige being beings belief beliefs believe bell bellies bellow
bellows bells belly belong belongs below belt belted belting belts bench benched benches bend
bending bends beneath benefit bent bents bequest beret berets berries berry berserk beside besides
best bested besting bestseller bet betray betrays bets better betting between beverages beware
bewitch beyond bib bibs bicker bickers bicycle bicycles bid bids big bigger bike biked biker bikers
bikes biking bill billed billiards billing billion bills bin bind binder binders binds binned bins
biology birch birches bird birdhouse birds birth birthday births biscuit biscuits bishop bishops
bison bit bite bites biting bits bitter bitters black blackberry blackbird blackboard blacken
blacksmith blade bladed blades blame blamed blames bland blank blanked blanket blankets blankly
blanks blaring blast blasted blasts blaze blazed blazer blazers blazes bleach bleak bleat bleated
bleats blemish blend blended blender blenders blends bless blessed blesses blew blind blinded
blindly blinds blink blinked blinking blinks bliss blister blob blobs block blocked blocking blocks
blog blogged blogger blogs blond blonds blood bloom bloomed blooms blossom blot blotch blots blotted
blouse blouses blow blown blows blue blueberry bluebird blues bluff bluffed bluffs blunder blunt
blunted bluntly blunts blur blurred blurry blurs blurt blurted blurts blush blushed blushes blushing
boa boar board boarded boards boars boas boast boasted boasts boat boated boating boats bobcat
bobcats bobsled bodies body bog bogged bogs boil boiled boiler boilers boils bold bolder boldly
bolster bolstered bolt bolted bolting bolts bond bonded bonds bone boned bones bonfire bongo bongos
bonnet bonnets bonus bonuses booed book bookcase booked bookend booking booklet books bookshelf
bookstore boom boomed boomerang booming booms boost boosted booster boosts boot booted booth booths
booting boots border bordered borders bore bored boredom bores boring born borrow borrowed borrows
boss bossed bosses bossy botany both bother bothered bothers bottle bottled bottles bottom bottoms
bough boughs bought boulder boulders boulevard bounce bounced bouncer bounces bouncy bound boundary
bounded bounds bounty bouquet boutique bouts bow bowed bowl bowled bowler bowlers bowls bows boy
boyfriend boys brace braced braces bracing bracket brag bragged brags braid braided braids brain
brains brainy braised brake braked brakes braking bramble bran branch branches brand branded brands
brass brat brats brave braved bravely bravery braves braving brawl brawled brawls breach bread
breaded breads breadth breadths break breaker breakfast breaking breaks breath breathed breaths
breed breeds breeze breezed breezes brew brewed brewery brews bribe bribed bribes bribing brick
bricks bridal bride bridegroom brides bridesmaid bridge bridged bridges bridle bridled bridles brief
briefcase briefed briefly briefs brigade bright brilliant brim brimmed brims brine bring brings
brink brisk brisket briskly broad broadly broads broccoli broiled broke broken brooch brood brooded
broods brook brooks broom brooms broomstick broth brother brothers broths brought brow brown browned
brownie brownies browns brows browse browsed browser browses bruise bruised bruises brunch brush
brushed brushes brushing buccaneer buck bucked bucket buckets buckle buckled buckles bucks bud
buddies budding buddy budge budged budges budget budgets buds buffalo buffer buffers buffet buffets
bug bugle bugles bugs build builder building builds built bulb bulbs bulge bulged bulges bulk bulks
bulky bull bulldozer bulletin bullfrog bullied bullies bulls bully bump bumped bumper bumpers bumps
bun bunch bunched bunches bundle bundled bundles bunk bunked bunks bunnies bunny buns buoy buoyed
buoying buoys burden burdens bureau bureaus burger burgers burglar buried buries burly burn burned
burner burners burning burns burnt burp burped burping burps burrito burrow burrows burst bursts
bury burying bus buses bush bushed bushes bushy busied busier busies busiest busily business bustle
bustled bustles busy busying but butcher butler butlers butted butter buttercup butterfly buttermilk
butternut butters buttery butting button buttonhole buttons buy buyer buyers buying buys bypass
bytes cab cabbage cabin cabinet cabinets cabins cable cabled cables cabs cackle cackled cackles
cactus cafe cafes cage caged cages caging cake caked cakes calcium calculator calf caliber calibers
call called calling calls calm calmed calming calmly calms calorie calories came camel camels camera
cameras camouflage camp campaign camped camper campers campfire campground camping camps campus can
canal canals canary cancel cancels candid candied candies candle candles candy cane caned canes
canned canning cannon cannons cannot canoe canoed canoeing canoes canopy cans cantaloupe canter
cantered canters canvas canyon canyons cap capable capacity cape caped caper capers capes capital
capitals capped capping caps capsize capsule captain captains caption captions captive capture
captured car caramel caramels caravan carbon carbons card cardamom cardboard cardigan cardinal cards
care cared career careers careful cares cargo caribou caricature carnival carnivore carol caroled
carols carousel carp carpet carpeting carpets carps carried carrier carriers carrot carrots carry
carrying cars cart carted carton cartons cartoon cartooned cartoons carts cartwheel carve carved
carves carving cascade case cased cases cash cashed cashes cashier cashiers casino casinos cast
castle castled castles casts casual cat catalog catch catcher catchers catches catchy category cater
catered caterer caterers caters catfish cats cattle catwalk caught cause caused causes causing
caution cautious cavalry cave caved caveman cavern caverns caves caviar caving cavity cease ceased
ceases cedar cedars ceiling ceilings celebrity celery cell cellar cellars cello cellos cells cement
cements census cent center centered centers centipede central centrals cents centuries century
ceramic ceramics cereal cereals certain certify chain chained chains chair chaired chairs chalet
chalets chalk chalkboard chalked chalks chalky challenge chamber chameleon champ champion champs
chance chanced chances chandelier change changed changes channel chant chanted chants chaos chap
chapel chapels chapped chaps chapter chapters charge charged charges charging chariot chariots
charity charm charmed charms chart charted charter charters charts chase chased chases chat chats
chatter chatters chatty cheap cheaper cheaply cheat cheated cheater cheaters cheats check checker
checkers checks cheddar cheek cheeks cheeky cheer cheered cheerful cheers cheery cheese cheesecake
cheesed cheeses cheesy cheetah cheetahs chef chefs chemical chemist chemistry cherish cherry chess
chessboard chest chested chests chew chewed chews chewy chick chicken chickpeas chicks chief chiefs
child children chili chill chilled chills chilly chime chimed chimes chiming chimney chimneys chimp
chimpanzee chimps chin china chins chip chipped chips chirp chirped chirps chisel chisels chive
chives choice choices choir choirs choked chomp chomped chomps choose chooses choosing choosy chop
chopper chops chord chords chore chores chortle chortled chortles chorus chorused choruses chose
chosen chowder chowders chrome chromes chuck chuckle chuckles chucks chug chugs chum chums chunk
chunked chunks churn churned churns chutney cider cigar cigars cinder cinders cinema cinemas
cinematic cinnamon circle circled circles circuit circular circus cited citing citizen citizens
citrus city civic civics civil clad claim claimed claims clam clamp clamped clamps clams clan clang
clanged clangs clank clanked clanks clans clap clapped claps clarity clash clashed clashes clasp
clasped clasps class classed classes classic classy clatter clatters clause clauses claw clawed
clawing claws clay clean cleaned cleaner cleaners cleaning cleanly cleans cleanse cleansed cleanses
cleanup clear cleared clearer clearing clearly clears clementine clench clerk clerks clever cliche
cliches click clicked clicks client clients cliff climate climates climb climbed climber climbers
climbs cling clings clinic clinics clink clinked clinks clip clipped clipper clips cloak cloaked
cloaks clock clocked clocks clog clogged clogs clone cloned clones cloning close closed closely
closer closes closest closet closeted closets closing closure clot cloth clothe clothed clothes
clothespin clothing cloths clots clotted cloud cloudless clouds cloudy clove clover clovers cloves
clown clowned clowns club clubbed clubs cluck clucks clue clued clues clump clumped clumps clumsy
clung cluster clutch clutter coach coached coaches coal coaled coals coarse coast coastal coasted
coaster coasters coasts coat coated coats coax coaxed coaxes cob cobbler cobra cobras cobs cockpit
cocktails cocoa cocoas coconut coconuts cod code coded codes coding cods coffee cog cogs coil coiled
coiling coils coin coined coining coins cola colas cold coldly colds coleslaw collar collars
colleague collect collection college colleges collide colon colonel colons colony color colored
colorful colors colt colts column columns comb combat combats combed combine combined combines
combing combs come comedian comedy comes comet comets comfort comforter comforting comic comical
comics coming comings comma command commands commas comment comments commit commits common commons
commute compact companion company compare compares compass compasses compassion compete competes
complete compliment comply compose compost compound compute computer comrade con conceal concede
concept concern concert concerts conclude condemn condiments conduct conducts cone coned cones
confess confetti confide confidence confine confirm conflict conform confuse congress conjure
connect conned conning conquer cons consent consider consist consistent consists console consonant
consult consume contact contacted contacts contain contains contend content contents contest
contestant contests context continent continue control controls convene convenient convert convey
conveys convict convince convoy convoys cooing cook cooked cooker cookers cookie cookies cooking
cooks cool cooled cooler coolers cooling cools cope coped copes copied copilot copilots coping
copper coppers copy copycat copying coral corals cord corded cords core cored cores coriander cork
corked corks corn cornbread corned corner corners cornfield cornflakes corns correct corrects
corridor corrupt corset corseted corsets cosmic cost costed costly costs costume costumes cot cots
cottage cottages cotton cottoned cottons couch couched couches cougar cougars cough coughed coughs
could council counsel count counted counter counters counting country counts county couple coupled
couples coupon coupons courage courier course coursed courses court courted courtesy courthouse
courts courtyard cousin cousins cove cover coverage covered covering covers coves cow coward cowards
cowbell cowgirl cows coy coyote coyotes crab crabs crack cracked cracker crackers crackle cracks
cradle cradled cradles craft crafted crafts crafty cram crammed cramp cramped cramps crams cranberry
crane craned cranes craning crank cranked cranks cranky crash crashed crashes crate crated crater
craters crates crave craved craves craving crawl crawled crawling crawls crayon crayons craze crazes
crazing creak creaked creaks creaky cream creamed creams creamy crease creased creases create
created creates creative creativity creator creators creature credit credits creek creeks creep
creeps crepe crepes crept crest crested crests crevice crew crewed crews crib cribbed cribs cricket
crickets cried cries crime crimes crimson crimsons cringed crinkle crisis crisp crisped crisps
critic critical critics critter critters croak croaked croaks crochet crochets crocodile croissant
crook crooked crooks crop cropped crops croquet cross crossed crosses crossing crossly crossroads
crosswalk crossword crouch crouched crouches crow crowbar crowd crowded crowds crowed crown crowned
crowns crows crucial crude cruel cruelty cruise cruised cruiser cruises crumb crumble crumbs crumpet
crumpets crumple crunch crunched crunches crush crushed crushes crust crustacean crusted crusts
crusty cry crying cryptic crystal crystals cub cube cubed cubes cubic cubicle cubs cuckoo cuckoos
cuddle cuddles cue cues cuff cuffs cuisine culprit cultural culture cunning cup cupboard cupcake
cupcakes cupful cupped cups cur curate curated curates curb curbed curbs cure cured cures curfew
curfews curing curiosity curious curl curled curling curls curly current currents curried curries
curry curse cursed curses cursing cursive cursor cursors curtain curtains curtsy curve curved curves
curving cushion cushions cusps custard custards custody custom customer customs cut cute cutlery
cutlet cutlets cutout cutouts cuts cutting cuttlefish cycle cycled cycles cycling cyclist cyclone
cylinder cymbal cymbals dab dabbed dabbing dabble dabbled dabbles dabs dad daddies dads dagger
daggers daily dainty dairies dairy daisies daisy dalmatian dam damage damages dammed damming damp
damped dampen dampens damping dams dance danced dancer dancers dances dancing dandelion dandy danger
dangers dangled dapper dare dared dares daring dark darken darkens darker darkest darling darn
darned darning darns dart darted darting darts dash dashed dashes dashing data database date dated
dates dating daughter dawdle dawdles dawn dawned dawning dawns day daybreak daycare daydream
daylight days daytime dazed dead deadline deadly deaf deal dealer dealers dealing deals dealt dear
dearest dearests dearly dears death deaths debate debated debates debris debt debts debut debuted
debuts decade decades decay decayed decays deceit deceits deceive decency decent decibel decide
decided decides decimal decision deck decked decking decks declare declares decline decode decoded
decodes decor decoration decorative decors decoy decoys dedicate deduce deduces deduct deducts deed
deeds deemed deep deepen deepens deeper deepest deeply deeps deer default defeat defeats defect
defects defend defends defense defenses defiant deficit defied defies define defined defines
definite deflate deflect defrost defy defying degree degrees delay delayed delays delete deleted
deletes deli delicate delicious delight delightful delis deliver delivers delivery delta deltas
demand demands den denial denials denied denies denim dens dense densely density dent dental dented
denting dentist dentists dents deny denying depart departs departure depend dependable depends
depict depicts deplete deploy deploys deposit depot depots deprive depth depths deputy derail
derails derive derived derives descend descent descents describe desert deserted deserts deserve
deserved design designer designs desire desired desires desk desks desktop despair despise despite
dessert desserts destiny destroy detail detailed details detain detains detect detective detects
detergent determined detest detests detour detours develop device devices devil devils devious
devise devised devises devour devours dew diagram dial dialect dialed dialing dialogue dials
diameter diamond diamonds diaper diapers diaries diary dice diced dices dicing dictate dictionary
did die died dies diesel diesels diet dieted dieting diets differ differs dig digest digests digger
diggers digit digital digits dignity digs dilemma dill dilute diluted dilutes dim dime dimes dimly
dimmed dimmer dimmers dimming dimple dimpled dimples dims din dine dined diner diners dines dinghy
dingy dining dinner dinners dinnertime dinnerware dinosaur dip dipped dips dire direct directly
director directs dirigible dirt dirtied dirty disagree disaster disc discard disco discos discount
discover discovery discs discuss disease disguise disgust dish dishcloth dished dishes dishing
dishwasher disk disks dislike dismal dismay dismays dismiss disobey display dispose dispute disrupt
dissect distance distant distinct distort district disturb ditch ditched ditches dive dived diver
divers diverse divert diverts dives divide divider divides divine diving divorce docile dock docked
docking docks doctor doctors document dodge dodges dodging dodo dodos doe does dog dogged doghouse
dogs doing doings doll dollar dollars dolled dollop dollops dolls dolphin dolphins domain domains
dome domed domes domestic domino dominoes donate donated donates done donkey donkeys donor donors
doodle doodles doom doomed dooming door doorbell doorman doormat doors doorstep dorm dormant dorms
dose dosed doses dosing dot dots dotted dotting double doubled doubles doubt doubted doubtful doubts
dough doughnut doughnuts doughy dove doves down downed downing download downpour downs downstairs
downtown doze dozed dozes drab drabs draft drafted drafts drafty drag dragged dragon dragonfly
dragons drags drain drained drains drama dramas dramatic drank drape draped drapes draping drastic
draw drawbridge drawer drawers drawing drawings drawn draws dread dreaded dreads dream dreamed
dreamer dreaming dreams dreamy dreary drench drenches dress dressed dresser dressers dresses
dressing drew dribble dribbled dried dries driest drift drifted drifter drifts driftwood drill
drilled drills drink drinking drinks drip dripped drips drive driven driver drivers drives driving
drone droned drones droning drool drooled drools droop drooped droops droopy drop droplet dropped
dropping drops drought drove droves drown drowned drowns drum drummer drums dry dryer dryers drying
dual dubbed dubious duchess duck ducks due duel dueled dueling duels dues duet duets dug duke dukes
dull dulled duller dullest dulling dulls dump dumping dumpling dumplings dumps dune dunes dungeon
dungeons dunk dunks duo duos durable duration during dusk dust dusted dusting dustpan dusts dusty
duties dutiful duty dwarf dwarfed dwarfs dwell dwelling dwells dwindle dye dyed dyeing dyes dying
dynamic dynasty each eager eagerly eagle eagles ear eardrum earl earlier earls early earn earned
earner earners earnest earnests earning earns earphones earring earrings ears earth earthed earthen
earths earthy ease eased easel easels eases easier easily east eastern easy eat eaten eater eaters
eating eats ebbed ebony echo echoed echos eclipse eclipses ecology economic economy edge edged edges
edging edgy edible edit edited editing edition editor editors edits educate educated eel eels eerie
effect effects effort efforts egg egged egging eggplant eggs ego egos eight eighth eighths eights
eighty either eject ejects elastic elastics elbow elbowed elbows elder elderly elders eldest elect
elected election electric electrical elects elegance elegant element elevation eleven elevens elf
elite elites elk elm elms elope eloped elopes eloping else elusive elves email emailed emails embark
embarks ember embers emblem emblems embrace embroider emerald emeralds emerge emerged emerges emit
emits emitted emoji emotion emotions empathy emperor emperors emphasis empire empires employ
employee employer employs empress empresses emptied empty emu emus enable enabled enables enamel
enamels enchant enchanting enchants enchilada enclose enclosed encloses encoded encore encored
encores encourage end ending endless ends endurance endure endured endures enemy energetic energy
enforce engage engaged engages engaging engine engineer engines engrave enhance enhances enjoy
enjoyable enjoys enlarge enlarged enlarges enlist enlists enormous enough enrich enriches enroll
enrolls ensemble ensure ensured ensures enter entered enters enthusiasm entice enticed entices
entire entirely entitle entree entrees entry envelope envied envies envious environs envy epic epics
episode equal equaled equals equate equated equates equation equator equatorial equip equips era
eras erase erased erases eroding erosion errand errands error errors erupt erupted erupts escape
escaped escapes escort escorted escorts essay essays essence essences essential estate estates
eternal eucalyptus evading evaluate eve even evened evening evenings evenly evens event events
eventual ever evergreen every everyone eves evict evicted evicts evidence evident evil evils evolve
evolved evolves ewe ewes exact exacts exam examine example exceed exceeds excel excels except excite
excited excites exempt exercise exert exerted exerts exhale exhales exile exiles exist existed exit
exited exits exotic expand expands expect expected expects expedition expel expels expense
experiment expert experts expire expired expires explain exploit explore explorer export exports
expose exposed exposes express extend extends extent extents external extinct extra extract extras
extreme eye eyeball eyebrow eyed eyeing eyelash eyelid eyelids eyes fable fabled fables fabric
fabrics fabulous facade facades face faced faces facing fact factor factors factory facts factual
faculty fade faded fades fading fail failed failing fails failure faint fainted faintly faints fair
fairest fairground fairies fairly fairs fairy faith faithful faiths fake faked fakes faking falcon
falcons fall fallen falling falls false falter falters fame famed familiar families famine famines
famous fan fancied fancies fancy fanfare fang fanged fangs fanning fans fantastic far fare fared
fares farewell farm farmed farmer farmers farmhouse farming farms farther fascinate fashion fast
fasted fasten fastens faster fastest fasting fasts fat fatal fate fated fates father fathers fathom
fathoms fatigue fats faucet faucets fault faulted faults faulty favor favored favorite favors fawn
fawned fawns fear feared fearful fearing fears feast feasted feasts feat feather feathers feats
feature featured fed federal federals fee feed feedback feeding feeds feel feeling feelings feels
fees feet feisty fell felled felling fellow fellows fells felt felts female females fence fenced
fences fencing fender fenders feral ferment fern ferns ferret ferrets ferried ferries ferry
ferryboat fertile festival festive fetch fetched fetches fever fevers few fewer fewest fiance
fiances fiasco fib fibbed fibbing fiber fibers fibs fickle fiction fiddle fiddler fiddles fidget
fidgets field fielded fielder fields fiend fiends fierce fiery fiesta fiestas fifteen fifth fifths
fig fight fighter fighting fights figs figure figured figures figurine file filed files filing fill
filled filler fillers fillet fillets filling fills film filmed filming films filter filters filthy
fin final finale finales finals finance finch finches find finder finders finding finds fine fined
finely finer fines finest finger fingers fining finish finished fins fir fire fired fireman firemen
fireplaces fires fireside firewood fireworks firing firm firmed firmer firming firmly firms firs
first firstly firsts fish fished fisherman fishes fishing fishy fist fists fit fitness fits fitted
fitting five fives flag flagged flagpole flags flair flairs flake flaked flakes flaking flaky flame
flamed flames flaming flamingo flank flanked flanks flannel flap flapped flaps flare flared flares
flaring flash flashed flashes flashlight flashy flask flasks flat flatbread flats flatten flaunt
flaunts flavor flavors flaw flawed flaws flea fleas fleck flecked flecks fled fledgling flee fleece
fleeced fleeces fleeing flees fleet fleets flesh fleshed flew flick flicked flicker flicks flier
fliers flies flight flights flimsy fling flings flint flints flip flipped flipper flips flirt
flirted flirts float floated floating floats flock flocked flocks flood flooded floodlight floods
floor floored floors flop flopped flops flora floral floras florist florists flour floured flourish
flours flow flowed flower flowered flowering flowerpot flowers flowing flown flows flu fluency
fluent fluid fluids fluke flukes flurry flush flushed flushes fluster flute fluted flutes flutter
fluttering fly flying foal foaled foals foam foamed foaming foams foamy focus focused focuses foe
foes fog fogged foghorn fogs foil foiled foiling foils fold folded folder folders folding folds
foliage folk folklore folks follies follow followed follows folly fond fondest fondly font fonts
food foods fool fooled fooling foolish fools foot footage footing footpath foots footstep for
forbade forbid forbids force forced forces forcing fore forearm forecast forehead foreign foreman
foremost fores foresee foresees forest forests forever forfeit forge forged forgery forges forget
forgets forging forgive forgot fork forked forking forks forlorn form formal formally formals format
formats formed former forming forms formula fort forth forties fortress forts fortunate fortune
forty forum forums forward forwards fossil fossils foster fosters fought foul fouled fouling fouls
found founded founder founders founds fountain four fours fourteen fourth fourths fowl fowled fowls
foyer foyers fraction fragile fragment fragrant frail frame framed frames framing frank franks fraud
frauds fray frayed fraying frays freckle free freed freedom freeing freely frees freestyle freeway
freight fresh freshen fresher freshly freshwater fret frets fretted fridge fridges fried friend
friendly friends friendship fries fright frighten frights frill frills fringe fringed fringes frisky
fritter fritters frog frogs frolic frolics from front fronted frontier fronts frost frosted frosting
frosts frosty froth frothed froths frothy frown frowned frowns fruit fruitcake fruits fry frying
fudge fudged fudges fudging fuel fueled fueling fuels full fullest fully fumble fumbled fumbles fume
fumed fumes fuming fun function fund funded funding fundraiser funds funeral funerals fungus funnier
funnies funny fur furious furnace furnish furnishing furniture furry furs further fury fuse fused
fuses fusing fusion fusions fuss fussed fusses fussing futile future futures gadget gadgets gag gags
gain gained gaining gains gala galas galaxies gale gales gallant gallery galley galleys gallon
gallons gallop galloping gallops gamble gambler game gamed games gaming gander ganders gang ganged
ganging gangs gap gape gaped gapes gaping gaps garage garages garden gardening gardens gargle
gargled gargles garland garlic garment garments garnet garnets gas gases gasp gasped gasping gasps
gate gated gates gateway gather gathering gathers gauge gauged gauges gauging gave gaze gazes gear
geared gearing gears gecko geckos gel gelled gelling gels gem gems gender genders gene general
generals generate generation generosity genes genie genies genius genre genres gentle gentleman
gentlemen gentleness gently genuine geography geologist geometry geranium gerbil gerbils germ germs
gesture gestures get getaway gets getting geyser geysers ghastly ghost ghosted ghostly ghosts giant
giants giddy gift gifted gifting gifts gig gigantic gigs gin ginger gingersnap gins giraffe giraffes
girl girlfriend girls give given giver givers gives glacier glaciers glad glade glades gladiator
gladly glads glamorous glamour glance glanced glances glare glared glares glaring glass glassed
glasses glaze glazes gleam gleamed gleams glee gleeful glide glided glider gliders glides gliding
glimmer glimpse glint glinted glints glisten glitter glitters gloat gloated gloats global globe
globes gloom gloomy glorious glory gloss glossed glosses glossy glove gloved gloves glow glowed
glows glucose glue glued glues gluing glum gnome gnomes goal goalie goalies goalkeeper goalposts
goals goat goats goblet goblets goblin goblins god godfather godmother godparent gods goes going
goings gold golden goldenrod goldfinch goldfish golds goldsmith golf golfed golfer golfers golfing
golfs gondola gone gong gongs good goodbye goodness goods gooey goof goofed goofing goofs goofy
goose gooseberry gopher gophers gorge gorged gorgeous gorges gorilla gorillas gospel gospels gossip
gossips got gourmet govern governor governs gown gowned gowns grab grabbed grabs grace graced
graceful graces gracing gracious grade graded grades grading gradual graduate graduation grain
grained grains grainy gram grammar grams grand grandchild grandma grandpa grands granite granny
granola grant granted grants grape grapefruit grapes graph graphed graphic graphics graphs grapple
grasp grasped grasps grass grassed grasses grassland grassy grate grated grateful grater graters
grates grating gratitude grave gravel gravels graves gravies gravity gravy gray grayed graying grays
graze grazes grease greased greases greasy great greater greatly greats greed greedy green greened
greenhouse greens greet greeted greetings greets gremlin grew greyhound grid griddle grids grief
grieve grieved grieves grill grilled grills grim grime grimes grimy grin grind grinder grinds
grinned grins grip gripped grips grit grits gritted gritty groan groaned groans grocer grocers
grocery groom groomed grooming grooms groove grooved grooves groovy grotto grouch ground grounded
groundhog grounds group grouped groups grouse groused grouses grove groves grow growing growl
growled growls grown grownup grows growth growths grub grubs grudge grudges gruff grumpy grunt
grunted grunts guacamole guard guarded guardian guards guava guavas guess guessed guesses guest
guests guidance guide guided guides guiding guild guilds guilt guilty guitar guitarist guitars gulf
gulfs gull gullies gulls gully gulp gulped gulping gulps gum gumdrop gumdrops gummed gummy gums gun
gunning guns guppies gurgle gurgled gurgles guru gurus gush gushed gushes gushing gust gusted
gusting gusto gusts gusty gut guts gutted gutter gutters gutting guy guys gym gymnasium gymnast
gymnastics gyms habit habitat habitats habits hack hacked hacking hacks had haddock haggle haggled
haggles haiku hail hailed hailing hails hailstone hair hairbrush haircut hairdo hairdos hairnet
hairnets hairs hairy half halftime halibut hall halls halo haloed halos halt halted halting halts
ham hamburger hamlet hamlets hammed hammer hammers hamming hamper hampers hams hamster hamsters hand
handbag handbags handed handful handicraft handing handle handled handles handling hands handshake
handsome handstand handy hang hanged hanger hangers hanging hangout hangs happen happened happens
happier happiness happy harbor harbored harbors hard harden hardened hardens harder hardly hardware
hardy hare hared hares harm harmed harmful harmonious harmony harms harness harnessed harnesses harp
harped harping harpoon harps harsh harshly harvest harvested harvests has hashtag haste hasted
hasten hastened hastens hastes hastily hasty hat hatch hatched hatches hatchet hate hated hateful
hates hatred hatreds hats haughty haul hauled hauling hauls haunt haunted haunts have haven havens
haves having havoc hawk hawked hawks hay hayride haywire haze hazel hazes head headache headed
header headers heading headlights headline headphones heads headway heal healed healer healers
healing heals health healthy heap heaped heaping heaps hear heard hearing hearings hears heart
hearth hearths hearts hearty heat heated heater heaters heather heats heatwave heaven heavenly
heavens heavier heavily heavy heckle heckled heckles hedge hedged hedgehog hedges hedging heel
heeled heeling heels hefty height heights heir heirs held helium hello hellos helm helmet helmets
helms help helped helper helpers helpful helping helpings helps hem hemisphere hemmed hemming hems
hen hens her herald heralded heralds herb herbal herbals herbivore herbs herd herded herding herds
here hermit hermits hero heroes heroic heroics heroine heroines heron herons herring herrings
herself hexagon hiccup hiccups hickory hid hidden hide hideous hideout hides hiding high higher
highest highland highly highs hike hiked hiker hikers hikes hiking hilarious hill hills hillside
hilly him himself hinder hinders hinge hinged hinges hinging hint hinted hinting hints hip hippo
hippos hips hire hired hires hiring his hiss hissed hisses hissing historic history hit hitch
hitched hitches hits hitting hive hives hoard hoarded hoards hoarse hoax hoaxes hobbies hobble
hobbled hobbles hockey hoe hoes hog hogged hogs hoist hoisted hoists hold holder holders holding
holds hole holed holes holiday holidays holing hollow hollows holly holster holstered holsters holy
home homed homeland homemade homeowner homes homework honest honesty honey honeycomb honeyed
honeymoon honk honked honking honks honor honorable honored honors hood hooded hoodie hoodies hoods
hoof hoofed hoofs hook hooked hooking hooks hoop hoops hooray hoot hooted hooting hoots hooves hop
hope hoped hopeful hopes hoping hopped hopping hops horde horded hordes hormone horn horned hornet
hornets horns horrible horrid horrify horror horrors horse horseback horsed horses horseshoe hose
hosed hoses hospitable host hostage hostages hosted hostel hosteled hostels hostess hostessed
hostesses hostile hostiles hosts hot hotel hotels hots hotter hound hounded hounds hour hourly hours
house houseboat housed household houseplant houses housework housing hover hovered hovers how
however howl howled howling howls hub hubs huddle huddles hue hues huff huffing huffs hug huge
hugely hugged hugging hugs hulk hulking hulks hull hulled hulling hulls hum human humane humans
humble humbled humbles humid humming humor humored humorous humors hump humps hums hunch hunched
hunches hundred hundreds hung hunger hungers hungry hunt hunted hunter hunters hunting hunts hurdle
hurdled hurdles hurl hurled hurling hurls hurricane hurried hurries hurry hurt hurtful hurting
hurtle hurtled hurtles hurts husband husbands hush hushed hushes hushing husk huskies husks husky
hustle hustled hustles hut hutch hutches huts hyacinth hybrid hybrids hydrant hyena hyenas hygiene
hymn hymns hyphen hyphens ice iceberg icebergs iced ices icicle icicles icing icon iconic icons icy
idea ideal ideally ideals ideas identity idiom idioms idle idled idles idling idol idols igloo
igloos ignite ignited ignites ignore ignored ignores iguana iguanas ill illegal illness illusion
illustrate image imaged imagery images imaginary imagine imagined imaging imitate immense immerse
immune imp impact impacts imperial implied implies imply import imports impossible impress impresses
impressive improve imps impulse inch inched inches inching incident incline include included income
incomes incredible indeed indent indents index indexes indicate indigo indoor indoors indulge
industry inert inertia infant infants inferno infinite inflate inform informal informs ingenious
ingredient inhale inhaled inhales inherit initial inject injects injure injured injures ink inked
inking inkling inks inky inland inlet inlets inn inner inning innocence innocent inns input inputs
inquire insect insects insert inserts inside insider insides insight insist insists inspect inspects
inspire inspired inspires install instant instead instinct instructor instrument insulation insult
insults insure insured insures intact intake intakes integer integers intend intends intense intent
intents intern internal interns interval into intrude invade invaded invader invades invalid invent
invention inventor invents inverse invert inverts invest invests invisible invitation invite invited
invites invoice involve involved inward inwards ion ions irate iris irises iron ironed ironing irons
irony island islands isle isles isolate isolates issue issued issues issuing itch itched itches
itching itchy item items itinerary its itself ivory ivy jab jabbed jabs jackal jackals jade jaguar
jaguars jail jailed jailing jails jam jams jangle jangled jangles janitor jar jargon jarred jars
jasmine javelin jealous jeans jeep jeeps jeer jeers jellies jelly jellybean jersey jest jester
jesters jesting jests jet jets jig jigs jingle jingled jingles job jobs jockey jockeys jog jogs join
joined joins joint jointed joints joke joked joker jokers jokes jolly jolt jolted jolting jolts
jostle jostled jostles jot jots journal journalism journalist journey journeys joust jousted jousts
jovial joy joyous joys judge judges judo jug jugs juice juices juicier jump jumper jumpers jumps
jungle jungles junior juniors juniper junk junked junks juries juror jurors jury just justice kale
karate karma kebab kebabs keen keep keeper keepers keeping keeps keepsake keg kegs kelp kennel
kennels kept kernel kernels kettle kettles key keyboard keyed keying keypad keypads keys khaki
khakis kick kicks kid kidney kids kiln kilns kilos kilt kilts kimono kimonos kin kind kinder kindest
kindle kindled kindles kindly kindness kinds king kingdom kingdoms kingfisher kings kiosk kiss
kissed kisses kissing kit kitchen kitchens kite kites kits kitten kittens kitties kitty kiwi kiwis
knack knead kneaded kneads knee kneecap kneed kneeing kneel kneels knees knelt knew knife knifed
knifing knight knights knit knits knitting knives knob knobs knock knocks knot knots knotted know
knowing known knows koala koalas lab label labeled labels labor laboratory labored labors labs lace
laced laces lacing lack lacked lacking lacks lad ladder ladders ladies ladle ladled ladles ladling
lads lady ladybug ladybugs lag lagged lagoon lagoons lags laid lair lairs lake lakes lakeside lamb
lambs lament laments lamp lamps lampshade lance lanced lances land landed landing landlord landmark
lands landscape landscaper lane lanes lanky lantern lanterns lap lapel lapels lapped lapping laps
lapse lapsed lapses lapsing laptop laptops lard larded larder larders lards large largely larger
larges largest lark larks lasagna laser lasers lash lashed lashes lashing last lasted lasting lastly
lasts latch latched latches late lately later latest lather lathered lathers latitude latte latter
lattes laugh laughed laughs laughter launch launched laundromat laundry laurel laurels lava lavish
law lawful lawless lawn lawnmower lawns laws lawsuit lawyer lawyers lay layer layered layers laying
layout layouts lays lazier laziest lead leaded leader leaders leading leads leaf leafed leafing
leaflet leafs leafy league leagued leagues leak leaked leaking leaks leaky lean leaned leaner
leaning leans leap leaped leapfrog leaping leaps leapt learn learned learner learners learning
learns lease leased leases leash leashed leashes leasing least leather leathers leave leaved leaves
leaving lecture lectures led ledge ledges leek leeks leeway left leftovers leg legacy legal legally
legals legend legendary legends legged legible legion legions legs leisure lemon lemonade lemons
lemony lemur lemurs lend lending lends length lengths lengthy lenient lens lenses lent lentil
lentils leopard leopards leprechaun less lesson lessons let lets letter letters letting lettuce
level leveled levels lever levered levers liable liar liars liberal liberty libraries library lice
license lichen lichens lick licked licking licks licorice lid lids lie lied lies life lifeboat
lifeguard lifetime lift lifted lifting lifts light lighted lighten lighter lighters lighthouse
lightly lightning lights likable like liked likely likes likewise liking lilac lilacs lilies lily
limb limbs lime limerick limes limestone limit limited limits limousine limp limped limping limps
line linear linebacker lined linen linens liner liners lines linger lingers lining link linked
linking links lint lints lion lioness lions lip lips lisp lisped lisping lisps list listed listen
listening listens listing lists lit liter literal literals literature liters litter litters little
live lived lively liver livers lives livestock living lizard llama llamas load loaded loading loads
loaf loafed loafer loafers loafing loafs loan loaned loaning loans lobbied lobbies lobby lobe lobed
lobes lobster lobsters local locals locate located locates lock locked locker lockers locket lockets
locking locks locksmith locomotive locust locusts lodge lodged lodges lodging loft lofted lofts
lofty log logged logic logo logos logs lone lonely loner loners lonesome long longed longer longest
longing longitude longs look looked looking looks loom loomed looming looms loop looped looping
loops loose loosed loosely loosen loosens looses loosing loot looted looting loots lord lorded lords
lore lose loser losers loses losing loss losses lost lot lotion lotions lots lottery lotus loud
louder loudest loudly lounge lounged lounges lovable love loved lovely lover lovers loves loving low
lower lowered lowers lowest lows loyal loyalty luck lucked luckier lucks lucky lull lullabies lulled
lulls lumber lumbers lump lumped lumping lumps lumpy lunar lunch lunched lunches lunchtime lung
lunged lunging lungs lurch lurched lurches lure lured lures luring lurk lurked lurking lurks lush
lute lutes lying lyric lyrical lyrics machine machines mackerel mad madam made madly madness
magazine magazines magenta maggot maggots magic magical magician magics magnet magnets magnolia
magpie magpies maid maiden maidens maids mail mailed mailing mailman mails main mainly mains
maintain majestic major majors make maker makers makes making male males mall mallard mallet mallets
malls malt malted malts mammal mammals man manage managed manager managers manages mandarin mandolin
mane manes mango manhole manned manner manners manning manor manors mans mansion mansions mantel
mantels mantle mantles manual manuals manuscript many map maple maples mapped maps marble marbled
marbles march marched marches mare mares margin margins marigold marina marinade marinas marine
mariner mariners marines marionette mark marked market markets marking marks marmalade maroon
maroons marquee married marry marsh marshes marshland martial marvel marvelous marvels marzipan
mascot mascots mash mashed mashes mask masked masking masks mason masons masquerade mass massage
massed masses massing massive mast masted master masters masterwork mastery masts mat match matched
matches mate mated mates math maths matinee matinees matrix mats matted matter matters matting
mature matured matures mauve may maybe mayhem mayonnaise mayor mayors maze mazes meadow meadowlark
meadows meal meals mealtime mean meaner meaning means meant measure measured meat meatballs meats
meaty mechanical medal medalist medals meddle meddles media median medians medias medic medical
medicine medics medium medley medleys meek meet meeting meetings meets mellow mellows melodies
melody melon melons melt melted melting melts member members memento memes memo memoir memoirs
memorable memorial memories memory memos men menace menaced menaces menagerie mend mended mending
mends mental mention mentor mentors menu menus meowed mercury mercy mere merely meres merge merged
merges merging meringue merit merited merits mermaid mermaids merrily merry mesh meshed meshes mess
message messed messes messing met metal metals meteor meteors meter metered meters method methods
mice microphone microscope microwave midday middle middles midnight midst midterm midweek might
mighty migrate migrates migration mild milder mildest mildew mile mileage miles milk milked milking
milky mill milled milling million mills mime mimed mimes mimic mimics miming mince minced minces
mincing mind minded mindful minding minds mindset mine mined miner mineral minerals miners mines
minestrone mingle mingled mingles miniature minimal mining minivan mink minks minnow minnows minor
minors mint minted minting mints minus minuses minute minutes miracle miracles mirror mirrors mirth
miser misers misery misfit misfits mishap mishaps mislead misled misread miss missed misses missile
missing mission missions mist mistake misted mister misters misting mistletoe mistook mists misty
misuse misused misuses mitten mittens mix mixer moan moaned moaning moans moat moats mob mobbed
mobile mobiles mobs mock mocked mocking mocks mode model modeled models moderate modern modes modest
modesty modified module modules moist moisten moistens moisture molar molars molasses mold molded
molding molds moldy mole moles mollusk mom moment moments moms monarch money moneys mongoose monitor
monitors monk monks monsoon monster monsters month monthly months monument mood moods moody mooed
moon moonbeam moonlight moonlit moons moor moored mooring moors moose mop mopped mopping mops moral
morale morally morals more mores morning mornings morsel morsels mortal mortals mortar mortars
mortgage mosaic mosaics mosque mosques moss mosses most mostly motel motels moth mother mothers
moths motif motifs motion motions motive motives motor motorboat motorcycle motored motors mottled
motto mound mounds mount mountain mountains mounted mounts mourn mourned mourns mouse mousse mousses
mouth mouthed mouths movable move moved movement mover movers moves movie movies moving mow mowed
mows mozzarella much mud muddle muddles muffin muffins muffle muffler muffles mug mugged mugging
muggy mugs mulch mulched mulches mule mules mumble mumbled mumbles mummies mummy munch munched
munches mundane mural murals murky murmur murmurs muscle muscled muscles muscular mused museum
museums mush mushed mushes mushing music musical musician mussel must mustang mustangs mustard
muster musters musty mute muted mutes muting mutiny mutter mutters mutton mutual myself mysterious
myth mythology myths nab nabbed nabs nag nagged nagging nags nail nailed nailing nails naive name
named namely names naming nannies nanny nap napkin napkins napped napping naps narrate narrated
narrates narrative narrow narrowed narrows narwhal nasturtium nasty nation national nations native
natives natural nature natures naughty naval navies navigator navy near nearby neared nearer nearest
nearing nearly nears neat neater neatest neatly nebula neck necklace necks necktie nectar need
needed needing needle needled needles needlework needs needy negative neglect neighbor neighborly
neighed neither neon nephew nephews nerve nerved nerves nervous nest nested nesting nestle nestled
nestles nests net nets netted netting nettle nettles network neuron neurons neutral neutron never
new newborn newer newly news newspaper newt newts next nibble nibbled nibbles nice nicely nicer
nicest niche niches nickel nickels niece nieces nifty night nightfall nightgown nightly nights
nightstand nil nimble nimbly nine nines nineteen ninety ninth ninths nip nipped nipping nips nitpick
noble nobles nobody nocturnal nod nodded nodding node nodes nods noise noises noisily noisy nomad
nomadic nomads nominee none nonsense nonstop noodle noodles nook nooks noon nor norm normal normally
norms north nose nosed noses nosing nostalgia nostril not notable notables notably notch notched
notches note noted notepad notes nothing notice noticed notices notified noting notion notions
nougat nougats noun nouns nourish novel novelist novels novelty novice novices now nowhere nuclear
nucleus nudge nudged nudges nudging nugget nuggets numb numbed number numbers numbs numeral numerous
nun nuns nurse nursed nursery nurses nursing nurture nut nutmeg nutrition nuts nutty nylon nylons
oaf oafs oak oaks oar oars oasis oat oath oaths oatmeal obey obeyed obeying obeys oblige obliged
obliges oblong oblongs oboe oboes obscure observe observed obtain obtains occasion occupied occupy
occur occurs ocean oceans octagon octave octaves octopus octopuses odd oddball oddity oddly odds ode
odes odor odors off offbeat offend offends offer offering offers office officer offline offset
offsets often ogre ogres oil oiled oiling oils oily oink oinked oinking oinks okay old older oldest
olive olives omelet omelets omen omens ominous omit omits omitted once one ones ongoing onion onions
online only onset onsets onto ooze oozed oozes opal opals opaque open opened opener openers opening
openly opens opera operas operate operates opinion opossum oppose opposed opposes opposite opt opted
optimistic opting option options opts oracle oracles oral orals orange oranges orangutan orb orbit
orbited orbits orbs orchard orchards orchid orchids ordeal ordeals order ordered orderly orders
ordinary ore oregano ores organ organic organics organs orient orients origami origin original
origins ornament ornate orphan orphans ostrich ostriches other others otter otters ought ounce
ounces our out outback outbreak outcast outcome outdid outdoor outdoors outer outfielder outfit
outfits outgrew outgrow outing outlast outlaw outlet outlets outline outlined outlive outpost output
outputs outrage outrun outruns outside outward oval ovals oven ovens over overall overalls overcast
overcoat overcome overdo overdue overflow overlap overly overs overtime overture owe owes owl owls
own owner owners owning owns oxen oyster oysters pace paced paces pacific pacing pack package
packages packed packet packets packing packs pact pacts pad padding paddle paddles paddock padlock
pads page pageant pageants paged pages paging pagoda pagodas paid pail pails pain pained painful
painless pains paint paintball paintbrush painted painter painters painting paints pair paired
pairing pairs pal palace palaces palate palates pale paled pales palette palettes paling pallet
pallets palm palmed palming palms pals pamper pampers pan pancake pancakes panda pandas pane panel
paneled panels panes pang pangs panic panics panned panning pans pansies pansy pant panted panther
panthers panting pantry pants papaya papayas paper paperclip papered papers parachute parade paraded
parades paradise parakeet parallel paramedic parasol parcel parcels parched pardon pardons parent
parents park parka parkas parked parking parks parody parole paroled paroles parrot parrots parsley
parsnip parsnips part parted partial partials partied parting partly partner partners partridge
parts party pass passage passed passenger passes passing passion passionate passive passport past
pasta pastas paste pasted pastel pastels pastes pastimes pasting pastor pastors pastry pasts pasture
pastures pat patch patched patches patchwork patchy patent patents path paths patient patients patio
patios patisserie patrol patrols patron patrons pats patted pattern patterns patting patty pause
paused pauses pausing pave paved paves paving paw pawed pawing pawn pawned pawning pawns paws pay
payed paying payment payroll pays pea peace peaceful peaces peach peaches peachy peacock peacocks
peak peaked peaking peaks peanut peanuts pear pearl pearls pearly pears peas peasant peat pebble
pebbles pecan pecans peck pecked pecking pecks peculiar pedal pedaled pedals peddle peddler peddles
pedestrian peek peeked peeking peeks peel peeled peeling peels peep peeped peeping peeps peer peered
peering peers peg pegged pegging pegs pelican pelicans pellet pellets pen penalty pencil pencils
pendant pendants penguin penguins peninsula pennant penned pennies penning penny pens pension
pentathlon people peoples pep pepper peppermint pepperoni peppers perceive percent percentage
percents perch perched perches percussion perfect perfection perform performer perfume perhaps peril
perils period periods perk perked perking perks perky permit permits persimmon persist persists
person persons persuade pesky pest pester pesters pests pet petal petals petite petites petrol pets
petted petting petunia pew pews phantom pharaoh pharmacist phase phased phases phasing pheasant
phoenix phone phoned phones phoning photo photograph photos phrase phrased phrases physical
physician physics pianist pianists piano pianos piccolo pick picked picket pickets picking pickle
pickled pickles picks pickup pickups picky picnic picnics picture pie piece pieced pieces piecing
pier pierce pierced pierces piers pies pig pigeon pigeons pigged piggies pigging piggy piglet
piglets pigment pigpen pigpens pigs pigtail pile piled piles pilgrim piling pill pillar pillars
pillow pillowcase pillows pills pilot piloted pilots pimple pimples pin pinball pinch pinched
pinches pine pineapple pineapples pined pines pinged pining pink pinks pinned pinning pins pint
pints pinwheel pioneer pioneers pipe piped piper pipers pipes piping pirate pirated pirates
pistachio piston pistons pit pitch pitched pitcher pitchers pitches pitfall pitied pits pitted
pitting pity pitying pivot pivoted pivots pixel pixels pixie pixies pizza placate placates place
placed places placid placing plague plagued plagues plaid plain plainly plains plan plane planed
planes planet planetary planets plank planks planned planner planning plans plant plantation planted
plants plaque plaques plasma plaster plasters plastic plastics plate plateau plated plates platform
plating platinum platter platters play played player players playful playfully playground playhouse
playing playmate plays plaything playtime plaza plazas plea plead pleaded pleads pleas please
pleased pleases pleasing pleasure pleat pleated pleats pledge pledged pledges plenty pliers plod
plods plop plops plot plots plotted plow plowed plowing plows ploy ploys pluck plucks plucky plug
plugged plugs plum plumage plume plumed plumes plummet plump plumped plumps plums plunder plunge
plunged plunger plunges plural plurals plus pluses plush poach poached poaches pocket pockets pod
podcast podium podiums pods poem poems poet poetic poetics poetry poets poinsettia point pointed
pointer pointers points poise poised poises poison poisons poke poked poker pokers pokes poking
polar pole poles police policed polices policy polish polishes polishing polite politeness
politician politics polka polkas poll polled pollen polling polls pollute polo polygon poncho
ponchos pond ponder ponders ponds pony pooch pooches poodle poodles pool pooled pooling pools poor
poorer poorly pop popcorn poplar poplars poppies popping pops popular popularity porch porches
porcupine pore pored pores poring pork porpoise porridge port portal portals ported porter porters
portion portions portray ports pose posed poser posers poses posh posing position positive possess
possible possum possums post postage postal postcard posted poster posters posting postman postmark
posts posture pot potato pothole potion potions potluck pots potted potter potters pottery potting
pouch pouches poultry pounce pounced pounces pound pounded pounds pour poured pouring pours pout
pouted pouting pouts powder powders power powered powerful powers practice prairie prairies praise
praised praises praline pralines prance pranced prances prank pranks prawn prawns pray prayed prayer
prayers praying prays preach preaches precede precious precise precisely precises predator predict
preface prefer prefers premise premises premium prepaid prepare prepared present presents preserve
president press pressed presses pressure presto prestos presume pretend pretty pretzel pretzels
prevail prevent preview previous prey preyed preying preys price priced prices pricing prickle
prickly pride prided prides pried priest priests primary primate primates prime primed primes
priming prince princes principal print printed printer printers prints prior priors prism prisms
prison prisons private prize prized prizes prizing pro probable probably probe probed probes probing
problem problems proceed process processes prod prodigy prods produce produced producer product
products profession professor profile profit profits profound program programmer progress project
projects prolong promise promised promises promote promotes prompt prompts prone prong prongs
pronoun proof proofed proofs prop propel propeller propels proper property prophet proposal propose
props pros prose prospect prosper protect protects protein proteins protest protests protocol proton
protons proud proudly prove proved proven proverb proves provide province proving provoke prowl
prowled prowls prudent prune pruned prunes pruning pry prying pub public publish publisher pubs puck
pucks pudding puddings puddle puddles puff puffin pug pugs pull pulled pulley pulleys pulling pulls
pulp pulped pulps pulse pulsed pulses pulsing puma pumas pump pumped pumps pun punch punched punches
punctual punctuate pundit pundits pungent punish punned punning puns puny pup pupil pupils puppet
puppeteer pups purchase pure puree pureed purees purely purest purity purple purples purpose purr
purred purring purrs purse pursed purses pursing pursue pursued pursues pursuit push pushed pushes
pushing pushy put puts putted putting putty pyramid pyramids python pythons quack quacks quail
quaint quake quakes quarrel quarry quart quarter quarters quartet quartets quarts queasy queen
queens quench queried queries query quest question quests queue queued queues quiche quiches quick
quicker quiet quieted quieter quill quilt quintet quirk quirks quirky quit quite quits quota quotas
quote quoted quotes rabbit rabbits raccoon race racecourse raced racer racers races racetrack rack
racked racket rackets racking racks radar radars radiance radiant radiate radiator radical radio
radioed radios radish radishes radius raffle raffled raffles raft rafted rafter rafters rafting
rafts rag rage raged rages ragged ragging raging rags raid raided raider raiders raiding raids rail
railed railing railroad rails rain rainbow rainbows raindrop raindrops rained raining rains rainy
raise raised raises raisin raising raisins rake raked rakes raking rallied rally ram ramble rambled
rambles rammed ramming ramp rampage ramps rams ran ranch ranched rancher ranchers ranches random
rang range ranged ranger rangers ranges ranging rank ranked ranking ranks ransack ransom ransoms
rant ranted ranting rants rap rapid rapidly rapids rapped rapper rappers rapping raps raptor raptors
rare rared rarely rares rarity rascal rascals rash rashes raspberry rat rate rated rates rather
rating ratings ratio ration rations ratios rats ratting rattle rattled rattles rave raved raven
ravened ravens raves ravine ravines raving ravioli raw ray rays reach reached reaches react reacted
reactor reactors reacts read reader readers readied readies readily reading reads ready real reality
realize really realm realms reals reap reaped reaping reaps rear reared rears reason reasoned
reasons rebate rebated rebates rebel rebels rebound rebuild rebuilt recall recalls recap recaps
receipt receipts receive received recent recently recess recessed recesses recipe recipes recital
recitals recite recited recites reckon reckons reclaim reclaims recline recoil recoils record
records recount recounts recover recovery recruit rectangle recycle red reddish redeem redeems
reduce reduced reduces redwood reed reeds reef reefed reefs reel reeled reeling reels refer referees
refers refill refills refine refined refines reflect reflection reform reforms refrain refresh
refreshing refund refunds refuse refused refuses regain regains regal regaled regard regards reggae
region regional regions regret regrets regroup regular regulars reheat reheated reheats reign
reigned reigns rein reindeer reined reining reins reject rejects rejoice rejoin rejoins relate
related relates relative relatives relax relaxes relaxing relay relayed relays release released
releases relent relented relents reliable relic relics relied relief reliefs relieve religion relish
relishes relive relived relives reload reloaded reloads rely relying remade remain remains remake
remakes remark remarkable remarks remedy remember remind reminder reminds remit remits remnant
remodel remorse remote remotes removal remove removed removes renamed render rendered renders renew
renewed renews renovation renown renowned rent rental rentals rented renting rents reopen reopens
repaid repair repairs repay repays repeat repeated repeats repel repels repent repents replace
replaced replaces replay replays replica replicas replied reply report reporter reports reptile
reptiles request require required rescue rescued rescues resent resented resents reserve reserved
reset resets reside resided residence resident resides resign resigns resin resins resist resists
resolution resolve resolved resort resorted resorts resource respect respectful respects respond
rest restart restarts restaurant rested restful restock restore restored restores rests result
results resume resumed resumes retail retails retain retains rethink retire retired retires retreat
retreats retriever retro retros return returns reunion reunions reunite reusing reveal revealed
reveals revenge revenue reverse reversed review reviews revise revised revises revision revisit
revival revive revived revives revolve reward rewards rewind rewinds rhino rhinos rhubarb rhyme
rhymed rhymes rhyming rib ribbed ribbing ribbon ribbons ribs rice rices rich richer riches richly
rickety rid ridden ridding riddle riddles ride rider riders rides ridge ridged ridges ridicule
riding rids rifle rifled rifles rifling rift rifts rig rigged rigging right righted rightly rights
rigid rigs rim rimmed rims rind rinds ring ringed ringing rings rink rinks rinse rinsed rinses
rinsing riot rioted rioting riots rip ripe ripen ripened ripens ripped ripping ripple rippled
ripples rips rise risen rises rising risk risked risking risks risky ritual rituals rival rivaled
rivalry rivals river riverbank riverboat rivers riverside road roads roam roamed roams roar roared
roars roast roasted roaster roasters roasts rob robbed robbery robe robed robes robin robins robot
robots robs robust rock rocked rocker rockers rocket rockets rocking rocks rocky rod rode rodent
rodents rodeo rodeos rods rogue rogues role roles roll rolled roller rollers rolling rolls romance
romances roof roofed roofing roofs rooftop rookie rookies room roomed rooming roommate rooms roomy
roost roosted rooster roosters roosts root rooted rooting roots rope roped ropes roping rose rosebud
rosemary roses rosette rosettes roster rosters rosy rot rotate rotated rotates rotor rotors rots
rotten rotting rough roughed rougher roughly round roundabout rounded rounds roundup route routed
router routers routes routine routing rover rovers row rowboat rows royal royals royalty rub rubbed
rubber rubbers rubbery rubbish rubble rubies rubs ruby rudder rudders rude rudely ruffle ruffled
ruffles rug rugby rugged rugs ruin ruined ruining ruins rule ruled ruler rulers rules ruling rum
rumble rumbled rumbles rummage rumor rumored rumors run rung rungs runner runners running runny runs
rural rush rushed rushes rushing rust rusted rustic rusting rustle rustled rustles rusts rusty rut
ruts rye saber sabers sack sacked sacking sacks sacred sad sadden saddens sadder saddest saddle
saddles sadly safari safaris safe safely safer safes safest safety saffron sag saga sagas sage sages
sagged sagging sags said sail sailed sailing sailor sailors sails saint saints sake salad salads
salamander salary sale sales saline salmon salon salons saloon saloons salsa salsas salt salted
salting salts salty salute saluted salutes salvage same sames sample sampled samples samurai sand
sandal sandals sandbag sanded sanding sandpaper sandpiper sands sandstone sandstorm sandwich
sandwiches sandy sane sang sangs sanity sank sap sapling sapped sapphire sapping saps sardine
sardines sash sashes sassy sat satchel satchels satin satire satires satisfy satisfying sauce sauced
saucepan saucer saucers sauces sauerkraut sauna saunas saunter sausage sausages savanna save saved
saves saving savory saw sawdust sawmill saws saxophone say saying says scald scalded scalds scale
scaled scales scaling scallions scallop scallops scalp scalps scaly scamper scampering scan scanned
scans scar scarce scare scarecrows scared scares scarf scarlet scars scarves scary scatter scatters
scavenger scene scenery scenes scenic scent scented scents schedule scheme schemed schemes scholar
scholars school schools science scissors scold scolded scolds scone scones scoop scooped scoops
scooter scooters scope scoped scopes scoping scorch scorched scorches score scoreboard scored scorer
scorers scores scorn scorned scorns scour scoured scours scout scouted scouts scowl scowled scowls
scrap scrapbook scrape scraped scrapes scrappy scraps scratch scratched scratches scrawl scrawls
scrawny scream screams screech screeches screen screened screens screw screwed screws scribble
scribe scribes script scripts scroll scrolls scrub scrubs scuba scuff scuffle scuffs sculpt sculptor
sculpts sculpture scurry scuttle sea seabird seafood seagull seagulls seal sealed sealing seals seam
seams seaport seaports search searched searches seas seasick seaside season seasoned seasoning
seasons seat seated seats seaweed seaweeds second seconds secrecy secret secretary secreted secrets
section sections sector sectors secure secured secures security sedan sedans see seed seeded seeding
seedling seeds seek seeker seekers seeking seeks seem seemed seems seen seeped sees seesaw seesawed
seesaws segment seize seizing seldom select selected selects self selfie selfies selfish sell seller
sellers selling sells semifinal seminar senate senates senator senators send sender senders sending
sends senior seniors sense sensed senses sensible sensing sensor sensors sent sentry separate sequel
sequels sequin sequins serene serial serials series serious sermon sermons serpent serpents servant
serve served server servers serves service services serving servings sesame session set setback sets
settle settled settler settlers settles setup setups seven sevens seventh seventy several severe
severed sew sewer sewers sews shack shacks shade shaded shades shading shadow shadows shady shaft
shafts shaggy shake shaken shaker shakers shakes shaking shaky shale shall shallow shame shamed
shames shampoo shape shaped shapes shaping shard shards share shared shares shark sharks sharp
sharpen sharper sharply sharps shatter shatters shave shaved shaves shaving shawl shawls she shear
sheared shears sheath sheaths shed sheds sheep sheepdog sheer sheered sheers sheet sheets shelf
shell shelled shellfish shells shelter sheltered shelters shelving shepherd sherbet sheriff shied
shield shields shift shifted shifts shifty shimmer shimmering shin shine shined shines shingle
shinier shining shins shiny ship shipment shipped ships shipwreck shipyard shirt shirts shiver
shivers shock shocked shocks shoe shoemaker shoes shone shooing shook shoot shoots shop shopped
shopper shopping shops shore shored shoreline shores short shortcake shorted shorten shortened
shortens shorter shortly shorts shortstop shot shots should shoulder shout shouted shouts shove
shoved shovel shoveled shovels shoves shoving show showcase showed shower showers shown shows showy
shrank shred shreds shrew shrewd shrews shriek shrieks shrimp shrimps shrine shrines shrink shrinks
shrivel shrub shrubs shrug shrugs shrunk shudder shuffle shut shuts shutter shutters shuttle shy
shying shyness sibling sick sickly side sidecar sided sides sidewalk sideways siding siege sieges
sierra siesta siestas sieve sieved sieves sieving sift sifted sifting sifts sigh sighed sighing
sighs sight sighted sights sign signal signals signed signify signing signs silence silent silently
silhouette silicon silk silks silky sill sillier sills silly silo silos silver silverfish silverware
silvery similar simmer simmering simmers simple simplicity simply sin since sincere sing singed
singer singers singing single singles sings singular sink sinking sinks sinned sinning sins sip
sipped sipping sips sir siren sirens sirloin sirs sister sisters sit site sites sits sitter sitters
sitting situated six sixes sixteen size sizing skate skateboard skated skater skaters skates skating
skeleton skeptic sketch sketches sketchy skewer skewers ski skid skids skied skier skiers skies
skiing skill skilled skillet skills skim skims skin skinned skins skip skipper skips skirt skirted
skirts skis skull skulls sky skylight skyline skyscraper slab slabs slack slacked slacks slain slam
slammed slams slander slandered slanders slang slant slanted slants slap slapped slaps slate slated
slates slating sled sledding sleds sleek sleeked sleep sleeping sleeps sleepy sleet sleeted sleets
sleeve sleeved sleeves sleigh sleighs slender slept sleuth sleuths slice sliced slices slicing slick
slicked slicks slid slide slider sliders slides sliding slight slightly slights slim slime slimmed
slims slimy sling slings slip slipped slipper slippers slips slit slither slithering slithers slits
sliver slivers slobber slogan slogans slope sloped slopes sloping slot sloth sloths slots slotted
slouch slow slowed slower slowest slowing slows slug slugged slugs slumber slump slumped slumps
slurp slurped slurps slush slushy sly slyly smack smacks small smaller smart smarted smarter smartly
smartphone smarts smash smashed smashes smear smeared smears smell smelled smells smelly smile
smiled smiles smiling smirk smirked smirks smith smiths smock smocks smog smoke smoked smokes
smoking smoky smolder smooth smoothie smooths smudge smudges smug smuggle snack snacked snacks snag
snagged snags snail snails snake snaked snakes snaking snap snapdragon snapped snapping snappy snaps
snapshot snare snared snares snaring snarl snarled snarls sneak sneaked sneaker sneakers sneaks
sneaky sneer sneered sneers snicker sniff sniffed sniffle sniffs snip snipped snippet snips snob
snobs snooped snore snored snores snoring snorkel snorkeling snort snorted snorts snout snouts snow
snowball snowboard snowbound snowdrift snowdrop snowed snowflake snowing snowman snowmen snowmobile
snowplow snows snowstorm snub snubbed snubs snug snuggle snuggled snugly snugs soak soaked soaking
soaks soap soaped soaping soaps soapy soar soared soars sob sobbed sober sobered sobs soccer social
socials society sock socked socket sockets socking socks soda sodas sodium sofa sofas soft softball
soften softens softer softest software soggy soil soiled soiling soils solace solaced solaces solar
sold soldier sole soled solely solemn soles solid solids soling solitaire solo soloed soloing
soloist solos solution solve solved solves solving some someday somehow someone somersault sometime
son sonar sonars sonata sonatas song songs sonic sonnet sonnets sons soon sooner soonest soot soothe
soothed soothes sooty soprano sopranos sorbet sorbets sore sorely sores sorrow sorrows sorry sort
sorted sorts souffle sought soul souls sound sounded soundly sounds soundtrack soup souped souping
soups sour source sourced sources soured souring sours south souvenir sow sows soy soybean spa space
spacecraft spaced spaces spaceship spacewalk spacing spade spades span spaniel spaniels spanned
spans spare spared spares sparing spark sparked sparkle sparkling sparkly sparks sparrow sparrows
spas spatula spatulas spawn spawned spawns speak speaker speakers speaking speaks spear speared
spears special specials species specify speck speckle specks spectacle spectacles spectrum sped
speech speeches speed speedboat speeds speedy spell spelled spelling spells spend spending spends
spent sphere spheres sphinx spice spiced spices spicing spicy spider spiders spied spike spiked
spikes spiking spiky spill spilled spills spin spinach spinal spindle spine spines spinner spins
spiral spirals spire spires spirit spirits spite spites splash splashed splat splats splendid splint
splints split splits splurge spoil spoiled spoils spoke spoken spokes sponge sponged sponges spongy
sponsor spoof spoofed spoofs spook spooks spooky spool spooled spools spoon spooned spoons spore
spores sport sported sports sportsman sporty spot spotless spots spotted spouse spouses spout
spouted spouts sprain sprains sprang sprawl sprawls spray sprayed sprays spread spreads spree sprees
sprig sprigs spring springs springtime springy sprinkle sprinkler sprinkles sprint sprints sprite
sprites sprout sprouting sprouts spruce spruced spruces sprung spun spur spurred spurs spurt spurted
spurts sputter spy spying squad squads square squared squares squash squat squats squeak squeaks
squeaky squeal squeals squid squids squint squints squirm squirt squirts squish stable stabled
stables stack stacked stacks stadium stadiums staff staffed staffs stage staged stages stagger
staging stain stained stains stair staircase stairs stake staked stakes staking stalactite stale
staled stales stalk stalked stalks stall stalled stallion stalls stamina stammer stamp stamped
stampede stamps stance stances stand standing stands stanza staple stapled stapler staplers staples
star starch starched starches stardom stardust stare stared stares starfish starlet starlets
starling starlit starry stars start started starter starters startle startles starts startup starve
starved starves stash stashed stashes state stated stately states static statics stating station
stationery stations statue statues stature status stay stayed staying stays steady steak steaks
steal steals stealth steam steamed steamer steamers steams steamy steed steeds steel steeled steels
steep steeped steeple steeples steeply steeps steer steered steers stellar stem stemmed stems stench
stenches stencil step stepfather stepladder stepmother stepped stepping steps stereo stereos stern
sternly sterns stew steward stewed stews stick sticker sticking sticks sticky stiff stiffen stifle
stifled stifles still stilled stills stilt stilted stilts sting stingray stings stingy stink stinks
stinky stir stirred stirrup stirs stitch stitches stock stocked stockings stocks stole stolen stoles
stomach stomp stomped stomps stone stoned stones stoning stood stool stools stoop stooped stoops
stop stopped stopper stops stopwatch storage store stored storefront stores storied stork storks
storm stormed storms stormy story stout stove stoves stowed strain strains strait straits strand
stranded strands strange strap straps strategy straw strawberry straws stray strayed strays streak
streaks stream streams street streets strength stress stressed stresses stretch stretches stretching
strict strictly stride strides strike strikes striking string strings strip stripe striped stripes
strips strive strives strode stroke stroked strokes stroll strolls strong strongly struck strudel
strum strums strung strut struts stub stubbed stubble stubborn stubs stuck student students studied
studies studio studios study studying stuff stuffed stuffs stumble stump stumps stung stunned stunt
stunted stunts sturdy stutter sty style styled styles styling stylish stylist subdue subdued subdues
sublime submarine submit submits subside subtle suburb suburbs succeed success such suction sudden
suddenly sue sues suffer suffers sugar sugarcane sugared sugars sugary suing suit suitable suitcase
suite suited suites suiting suits sulk sulked sulking sulks sulky sullen sum summary summed summer
summers summertime summing summit summits summon summons sums sun sunbathe sunbeam sunburn sunburned
sundae sundaes sundial sung sunglasses sunk sunken sunlight sunlit sunnier sunning sunny sunrise
sunroof suns sunscreen sunset sunsets sunshine suntan suntans super superb superhero supernova
supervisor supper suppers supplies support supportive suppose supposed supreme sure surely surf
surface surfboard surfed surfer surfers surfing surfs surge surged surgery surges surging surname
surpass surplus surprise surprising surround survey survive survivor sushi suspect suspend sustain
swagger swallow swallowing swam swamp swamped swan swans swap swapped swaps swarm swarmed swarms
swats swatted sway swayed swaying sways swear swears sweat sweated sweater sweaters sweats
sweatshirt sweaty sweep sweeper sweeping sweeps sweet sweeten sweetener sweeter sweetly sweetness
sweets swell swelled swells swept swerve swift swifts swim swims swindle swine swing swings swipe
swiped swipes swiping swirl swirled swirls swish swished swishes switch swivel swollen swoop swooped
swoops sword swordfish swords swore sworn swum sycamore syllable symbol symphonic symptom syrup
syrups system systems tab tabbies tabby table tablecloth tabled tables tablet tablets tableware
tabling tabs tack tacked tacking tackle tackles tacks tacky taco tacos tact tactic tactics tadpole
tadpoles tag tagged tagging tags tail tailed tailing tailor tailors tails tainted take taken takeoff
takeout takes taking tale talent talented talents tales talk talkative talked talker talkers talking
talks tall taller tallied tally talon talons tambourine tame tamed tames tamper tampers tan tandem
tangent tangerine tangle tangled tangles tango tangoed tangos tangy tank tanked tanker tankers
tanking tanks tanned tanning tans tantrum tap tape taped taper tapered tapers tapes tapestry taping
tapped tapping taps tar tarantula tardy target targets tars tart tartan tartans tarted tarts task
tasked tasking tasks tassel tasseled tassels taste tasted tastes tasting tasty tattoo tattoos taught
taunt taunted taunts tavern taverns tax taxed taxes taxi taxied taxis tea teach teacher teachers
teaches teacup teacups teakettle teal teals team teamed teammate teammates teams teamwork teapot
teapots tear teared tearful tears teas tease teased teaser teasers teases technician technology
teddies teddy tedious teen teenage teenager teens teeth telephone television tell telling tells
temper tempers tempest tempests temple temples tempo tempos tempted ten tenant tenants tend tended
tendency tender tendered tenderloin tenderness tenders tending tendon tendons tends tennis tenor
tenors tens tense tensed tenses tensing tension tent tentacles tenth tenths tents tepid term termed
terms terrace terraces terrain terrains terrier terriers terrify terror terrors test tested testing
tests text texted textile texts than thank thanked thankful thanks that thaw thawed thaws the
theater theaters theft thefts their theirs them theme themed themes then theory therapy there
thermal thermals thermos thermoses thermostat these theses thesis they thick thicken thicker thicket
thickly thief thigh thighs thimble thimbles thin thing things think thinker thinking thinks thinned
thins third thirds thirst thirsts thirsty thirty this thistle thistles thorn thorns thorny thorough
those though thought thoughtful thoughts thrash thread threaded threads threat threats three threes
threshold threw thrice thrift thrill thriller thrills thrive thrived thrives throat throats throne
thrones through throw thrown throws thrush thud thuds thumb thumbed thumbs thump thumped thumps
thunder thunders thyme tiara tiaras tick ticked ticket tickets ticking tickle tickles ticks tidal
tidbit tidbits tide tides tidied tidier tidies tidy tidying tie tied tier tiered tiers ties tiger
tigers tight tighten tightly tights tile tiled tiles tiling till tilled tilling tills tilt tilted
tilting tilts timber timbers time timed timeless timely timeout timer timers times timid timidly
timing tin tinfoil tingle tingled tingles tinker tinkers tinkle tinkled tinkles tinned tinning tins
tinsel tint tinted tinting tints tiny tip tipped tipping tips tiptoe tiptoed tiptoes tire tired
tires tiring tissue tissues title titled titles titling toad toads toast toasted toaster toasters
toasts toasty today toddler toddlers toe toes toffee toffees tofu toga togas toggle toggled toggles
toil toiled toilet toilets toiling toils token tokens told toll tolled tolling tolls tomato tomb
tombs tomorrow ton tone toned tones tongue tongues tonic tonics tonight toning tons too took tool
tooled tooling tools tooth toothbrush toothed toothpaste top topaz topic topics topped topping
topple toppled topples tops torch torched torches tore torn tornado torpedo torrent torrents torso
torsos tortellini toss tossed tosses tossing total totaled totally totals totem totems toucan
toucans touch touched touches touching tough toughen tougher tour toured touring tourism tourist
tourists tournament tours tow toward towards towed towel toweled towels tower towered towers town
towns township tows toxic toy toyed toying toys trace traced traces track tracked tracker tracking
tracks tractor tractors trade traded trader traders trades trading tradition traffic tragedy tragic
trail trailed trailer trailers trails train trained trainee trainees trainer trainers training
trains trait traitor traitors traits tram tramp tramped trample tramples tramps trams trance trances
transfer transit trap trapeze trapped traps trash trashed trashes travel traveled travels tray trays
tread treadmill treads treason treasure treasures treat treated treats treble trebled trebles tree
treed trees trek treks trellis trellises tremble tremendous tremor tremors trench trenched trenches
trend trended trends trendy trial trials triangle triathlon tribal tribe tribes tribute trick
tricked trickle tricks tricky tricycle trident tried tries trifle trifled trifles trigger trilogy
trim trimmed trims trinket trio trios trip triple tripled triples tripod tripods tripped trips
triumph triumphant trivia trivial troll trolled trolley trolls troop trooped trooper troopers troops
trophy tropic tropics trot trots trotted troubadour trouble trough troughs trousers trout trouts
trowel trowels truant truanted truants truce truces truck trucked trucker trucks trudge trudged
trudges true trued trues truffle truffles truly trump trumped trumpet trumpets trumps trunk trunks
trust trusted trusts trusty truth truths try trying tryout tryouts tsunami tub tuba tubas tube tubes
tubing tubs tuck tucked tucking tucks tuft tufted tufts tug tugboat tugged tugging tugs tuition
tulip tulips tumble tumbled tumbler tumbles tummies tummy tuna tunas tundra tundras tune tuned
tuneful tuner tuners tunes tunic tunics tuning tunnel tunnels turban turbans turbine turf turkey
turkeys turmeric turmoil turn turned turning turnip turnips turnout turns turquoise turret turrets
turtle turtleneck turtles tusk tusks tussle tussled tussles tutor tutored tutorial tutors tutu tutus
tweak tweaked tweaks tweed tweeds tweeted twelfth twelve twice twiddle twig twigs twilight twin
twine twines twinkle twinned twins twirl twirled twirls twist twisted twister twisting twists twitch
two twos tycoon tycoons tying type typed types typewriter typical typing tyrant tyrants ugly
ultimate umbrella umpire umpired umpires unable unaware uncanny uncle unclear uncles uncommon
uncover under underbrush undershirt understand underwater undid undo undoing uneasy uneven unfair
unfit unfold unfolds unhook unhooks unhurt unicorn unicorns unified uniform uniforms union unions
unique unison unit unite united unites uniting units unity universe university unjust unkind unleash
unless unlike unlikely unload unloads unlock unlocked unlocks unmask unmasks unnamed unpack unpacks
unpaid unplug unplugs unravel unreal unrest unripe unroll unrolls unruly unsafe unscrew unseen
unstuck unsure untidy untie untied unties until untold untrue unused unveil unveils unwell unwind
unwinds unwise unwrap unwraps upbeat upcoming update updated updates upgrade uphill uphold upholds
upholstery upkeep uplift uplifts upload uploads upon upper uppers upright uproar uproot uproots
upset upsets upside upsides upstairs upward upwards uranium urban urchin urchins urge urged urgency
urgent urges urging urn urns usable usage usages use used useful useless user users uses usher
ushered ushers using usual usually utensil utility utmost utter uttered utterly utters vacant vacate
vacated vacates vacation vaccine vague vaguely vain valet valeted valets valiant valid valley
valleys valuable value valued values valuing valve valves vampire van vanilla vanish vanished vanity
vans vapor vapors variable varied varies variety various varnish vary varying vase vases vast vastly
vat vats vault vaulted vaults vegan vegans vegetable veggie veggies vehicle veil veiled veiling
veils vein veined veins velvet velvety vendor vendors venom vent vented ventilator venting vents
venture venue venues veranda verandas verb verbs verdict verge verged verges verging verify
versatile verse versed verses version versus vertebrate vertical very vessel vessels vest vested
vesting vests vet veteran veterans veterinary veto vetoed vetoing vets vetted vetting viable vibes
vibrant vibrate vice vices vicious victim victims victor victories victorious victors victory video
videoed videos view viewed viewer viewers viewing views vigor villa village villages villain
villains villas vine vinegar vines vineyard vintage vinyl viola violas violate violent violet
violets violin violinist violins viper vipers virtual virtue virtues virus viruses visa visas
visible vision visions visit visited visiting visitor visitors visits visor visors visual visuals
vital vitals vitamin vitamins vocal vocals voice voiced voices voicing void voided voiding voids
volcano volcanoes volley volleyball volleys voltage volume volumes volunteer vote voted voter voters
votes voting vouch voucher vouches vow vowed vowel vowels vowing vows voyage voyaged voyager voyages
vulture wacky waddle waddles wade waded wades wading wafer wafers waffle waffled waffles waft wafted
wafts wag wage waged wager wagered wagers wages waggle waggles waging wagon wagons wags wail wailed
wailing wails waist waistcoat waists wait waited waiter waiters waiting waitress waits wake wakes
waking walk walked walker walkers walking walks wall walled wallet wallets walling wallow wallows
wallpaper walls walnut walnuts walrus walruses wand wander wandering wanders wands want wanted
wanting wants war ward warded warden wardens warding wardrobe wards warehouse warm warmed warmer
warmers warms warmth warn warned warning warns warp warped warping warps warranty warrior warriors
wars warship wart warts wary was wash washed washer washers washes wasp wasps waste wasted waster
wastes watch watched watches water watercolor watercress watered waterfall waterfront watermelon
waters watershed waterway waterways watery wave waved waves waving wavy way ways weak weaken weakens
weaker weakest weakly weakness wealth wealthy weapon weapons wear wearied wearily wears weary weasel
weaseled weasels weather weathers weave weaved weaver weavers weaves weaving web webcam webcams webs
website wed wedge wedged wedges wedging weed weeded weeding weeds week weekday weekdays weekend
weekends weekly weeks weep weeping weeps weigh weighed weighs weight weightless weights weird
weirdly welcome welded welding welfare well welled welling wells went wept were west western wet
wetland wetlands wettest wetting whale whaled whales whaling wharf what whatever wheat wheel
wheelchair wheeled wheels when where whereas wheres wherever whether which while whiles whimper
whimpering whine whined whiner whiners whines whining whip whipped whips whirl whirled whirlpool
whirls whisk whisked whisker whiskers whisks whisper whispers whistle whistled white whites whittle
who whoever whole wholes wholesome whose why wick wicked wicker wicks wide widely widen widened
widens wider widest widow widows width widths wield wielded wields wife wig wiggle wiggles wigs wild
wildcat wildebeest wilder wilderness wildest wildflower wildlife wilds will willed willing willow
willows wills wilt wilted wilting wilts wily win wince winced winces wincing wind winded winding
windmill window windows windowsill winds windshield windy wine wines wing winged wings wink winked
winks winner winners wins winter winters wintertime wintry wipe wiped wiper wipers wipes wiping wire
wired wires wiring wiry wisdom wise wisely wiser wisest wish wished wishes wishful wishing wisp
wisps wispy wistful wit witch witches with withdraw within witness wits witty woe woes wok woke
woken woks wolf wolfed wolfs wolverine wolves woman wombat women won wonder wondered wondering
wonders wood wooded wooden woodland woodlands woodpecker woods woodwork woof woofed woofing woofs
wool woolen woolens word worded wording words wore work worked worker workers working workout works
world worlds worm wormed worms worn worried worry worse worsen worsened worsens worship worst worth
worthy would woulds wound wounded wounds wove woven wow wowed wowing wows wrangle wrangled wrangles
wrap wrapped wrapper wrapping wraps wreath wreaths wreck wrecked wrecks wren wrench wrenches wrens
wrestle wrestler wrestling wriggle wrinkle wrist wrists write writer writers writes writing written
wrong wronged wrongs wrote yacht yachts yak yaks yam yams yank yanked yanks yap yapped yapping yaps
yard yards yarn yarns yawn yawned yawning yawns year yearbook yearly yearn yearned yearns years
yeast yell yelled yelling yells yelp yelped yelping yelps yes yesterday yet yield yields yodel
yodeled yodels yoga yogurt yogurts yolk yolks you young younger your yours yourself youth youths zap
zapped zaps zeal zebra zebras zero zeroed zeroes zeros zest zinc zip zipped zipper zips zoo zoos
