able aboard above absent absented accent accents account accounted accounts ace aces ache ached
aches acorn acorns acre acres acrobat acrobats across act action actions actor actors actress
actresses acts acute acutes add adds adore adored adores after again against age aged agent agents
ages agile ago agree agreed agrees ahead aim aims air airline airport airports airs aisle aisles
alarm alarms ale alert alerted alerts ales alien aliens all almanac almanacs almost aloe aloes alone
along aloud alpine alpines also altar altars alter altered alters alto altos amber among ample
anchor anchored anchors ancient ancients and angel angels anger angered angers angle angled angles
animal animals another answer answered answers ant anthem anthems antler antlered antlers ants apart
ape apes apricot apricots apron aprons apt arc arcade arcades arch arched archer archers arches arcs
ardent are area areas arena arenas argue argued argues arise arises arm armor armors arms aroma
aromas arose around arrange arranges arrest arrested arrests arrow arrows art article articles
artisan artist artists arts ascend ascends ascent ascents ash ashes ashore asleep aspect aspects
assert asserted asserts asset assets assure assured ate athlete athletes atlas atlases atom atoms
attach attaches attend attends attic attics attire attires aunt aunts author authored authors auto
autos aware awe awes awful bacon bad bait baits balance balances bald balded balds bale baled bales
ban band banded bands bans banter bantered banters bar bare bared bares barn barns baron barons
barrel barreled barrels barren barrens bars barter bartered barters base based bash bashed basic
basil basin bat batch bath bathe bathed bathes baths baton batons bats batter batters battle battles
beach beacon beacons bead beaded beads beam beams bean beaned beans bear beard bearded beards bears
beast beat beaten beats beaver beavered beavers bed beds bee beech beef been beer beers bees beet
beetle beetled beetles beets behalf behave behaved behaves belief belt belted belts bench bend bends
beneath benefit bent bents beret berets best bested bet bets bin bins birch birth bison bit bite
bites bits bitter bitters blade bladed blades blame blames bland blast blasted bleach bleat bleated
bleats blend blended blender blenders blends blister blond blonds bloom blooms blot blots boa boar
board boarded boards boars boas boast boasted boat boated boats boil boiler boilers boils bold
bolder bolster bolstered bolt bolted bolts bond bonded bonds bone boned bones boom booms boost
booster boot boots border bordered borders bore bored bores born both bother bothered bothers bottle
bottles bottom bottoms brace braces brain brains bran branch brand branded brands brat brats brave
braved braves breach bread breaded breads breadth breadths breath breathed breaths breed breeds
brief brim brims brine broad broads broom brooms broth brother brothers broths cab cabin cabinet
cabinets cabins cable cables cabs cactus cafe cage cages calf caliber calibers call calls calm calms
calorie calories came camel camels camera cameras camp camper campers camps can canal canals candle
candles cane caned canes cannot canoe canoed canoes cans canter cantered canters cap capable cape
caper capers capes capital capitals caps captain captains caption captions car caramel caramels
carbon carbons card cards care cared career careers cares cargo carol caroled carols carp carpet
carpets carps carrier carriers carrot carrots cars cart carted carton cartons cartoon cartooned
cartoons carts case cased cases cash cashed cashes cashier cashiers casino cast castle castled
castles casts cat catch catcher catchers catches cater catered caterer caterers caters cats cattle
cause caused cease ceased ceases cedar cedars cell cellar cellars cello cellos cells cement cements
cent center centered centers central centrals cents ceramic ceramics cereal cereals certain chain
chains chair chairs chalet chalets chance chanced chances change changes chant chanted chants chaos
chap chapel chapels chaps chapter chapters charge charges chariot chariots charm charms chart
charted charter charters charts chase chased chases chat chats chatter chatters cheap cheaper cheat
cheated cheater cheaters cheats cheer cheered cheers cheese cheesed cheeses chef chemist chess chest
chested chests chew chews chief chili chill chills chime chimes chin china chins chip chips chirp
chirps chisel chisels choice choices choir choirs choose chooses chop chops chord chords chore
chores chortle chortled chortles chorus chorused chose chosen chrome chromes churn churned churns
cigar cigars cinema cinemas city clad claim claims clam clamp clamps clams clan clans clap claps
clash clashed clashes clasp clasps class classed classes clatter clatters clean cleaned cleaner
cleaners cleans cleanse cleansed cleanses clear cleared clearer clears client clients climate
climates climb climber climbers climbs clip clips clog clogs clone cloned clones close closed closer
closes closest closet closeted closets clot cloth clothe clothed clothes cloths clots coach coached
coaches coal coaled coals coarse coast coastal coasted coaster coasters coasts coat coated coats cob
cobra cobras cobs cocoa cocoas coconut coconuts cod code codes cods cog cogs coil coils coin coins
cola colas cold colds collar collars college colleges colon colons color colors colt colts comb
combat combats combine combines combs come comes comet comets comic comics coming comings compare
compares compete competes compose compost con concert concerts conduct conducts cone coned cones
cons consent consist consists console contact contacted contacts contain contains content contents
contest contests control controls cool cooler coolers cools cope copes copilot copilots copy coral
corals cord cords core cored cores corn corned corner corners corns correct corrects corset corseted
corsets cosmic cost costed costs cot cots cottage cottages cotton cottoned cottons couch couched
couches count counted counter counters counts course coursed court courted courts cow cows coy crab
crabs cradle cradles craft cram cramp cramps crams crane craned cranes crash crashed crashes crate
crated crater craters crates cream creams crease creased creases create created creates creator
creators creep creeps crepe crepes crept crest crested crests crew crews crib cribs cries crime
crimes crimson crimsons crisis crisp crisps critter critters crochet crochets crop crops cross
crossed crosses crouch crouched crouches crow crown crowns crows crude crunch crunched crunches
crush crushed crust crusted cry cue cues cur curate curated curates cure cured cures current
currents curse cursed cursor custard cut cute cuts dab dabs dad dads dance dancer dancers dances
danger dangers dare dared dares darn darned darns dart darted darts dash dashed dashes data date
dated dates dawn dawns dead deaf deal dealer dealers deals dealt dear dearest dearests dears death
deaths debate debated debates debt debts decent declare declares decor decors deed deeds deer
defense defenses degree degrees delete deleted deletes delta deltas den dens dense dent dental
dented dents descent descents desert deserted deserts deserve deserved dessert desserts detour
detours dew doctor doctors doe does dog dogs donate donated donates done donor donors door doors
dose dosed doses dot dots dove doves down downs drab drabs drag dragon dragons drags draw drawer
drawers drawn draws dread dreads drench drenches dress dresser dresses drew drone droned drones
drove droves drown drowns dual due duel duels dues duet duets dug dune dunes dungeon dungeons duo
duos dust dwarf dwarfs each eager eagle eagles ear earl earlier earls earn earned earner earners
earnest earnests earns earring earrings ears earth earthed earthen earths ease eased easel easels
eases easier east eastern eat eaten eater eaters eating eats echo echoed echos eclipse eclipses edge
edges eel eels eerie ego egos eight eights either elastic elastics elder elders eldest elect elected
elects eleven elevens elf elite elites elm elms elope elopes else elves email emails emerge emerges
emit emits emotion emotions emperor emperors empire empires empress empresses empty enable enabled
enables enchant enchants enclose enclosed encloses encore encored encores end endless ends endure
endures enemy enhance enhances enlarge enlarged enlarges enlist enrich enriches ensure ensured
ensures enter entered enters entice entices entire entree entrees entry epic epics era eras erase
erased erases erosion errand errands error errors escape escapes escort escorted escorts essence
essences estate estates eternal eve even evened evens event events ever eves ewe ewes eye eyes fable
fabric face fact fade fades fail faint fair faith false falter fan fang fanged fangs fans far fare
fared fares farther fat fatal fate father fawn fawned fawns fear feared fears feat feather fed
federal federals fee feed feeds feel feels fees feet felt fence fender fenders feral fern ferns
ferret fertile fetch few fewer fiance fib fiber fierce file filter fin final finale finch fine finer
fir fire fit flag flags flair flap flare flared flares flat flaw flawed flaws flea fleas fled flee
fleece flees fleet flew flier flint flip flirt flora floras flour floured flours flow flowed flower
flowered flowers flown flows flu foal foaled foals foe foes fog fogs fold folder folders folds fond
for fore fores foresee foresees forge forged forges forward forwards foul fouled fouls found founder
founders founds four fours fowl fowled fowls frail fraud frauds free freed frees fret frog frogs
frown frowned frowns fudge fudges fuel fueled fuels fun fund funds funeral funerals fur furs fuse
fused fuses fuss fussed gain gains gale gales gallop gallops game games gander ganders gap gape
gapes gaps garden gardens garlic garment garments garnet garnets gas gases gasp gasps gate gates
gather gathers gear geared gears gel gels gem gems gender genders gene general generals genes genie
genies genre genres germ germs get gets ghost ghosts giant giants gin gins girl girls glacier
glaciers glad glade glades glads glare glared glares glass glassed glee glitter glitters gloat
gloats gloss glossed glow glowed glows glue glued glues gnome gnomes goal goalie goalies goals goat
goats god gods goes gold golden golds golf golfed golfer golfers golfs gone gopher gophers gorilla
gorillas gospel gospels gossip got gown gowned gowns grace graces grade grades grain grains gram
grams grand grands granite grant grants grape grapes graph graphic graphics graphs grasp grasps
grass grassed grate grater graters grates grease greased greases great greater greats greed green
greened greens greet greets grew grill grills grim grime grimes grin grins grip grips grit grits
groan groaned groans grocer grocers ground grounds grouse groused grouses grow growl growled growls
grown grows growth growths guard guards guess guessed gulf gulfs gun guns habit had hail hails hair
hairnet hairnets hairs half hall halls halo haloed halos halt halted halts ham hamlet hamlets hams
hamster hamsters hand handed handle handled handles hands hang hanger hangers hangs harbor harbored
harbors hard harden hardened hardens harder hare hared hares harm harms harness harnessed harnesses
harp harps harvest harvested has haste hasted hasten hastened hastens hastes hat hate hated hates
hatred hatreds hats haunt haunted haunts have haven havens haves head headed header headers heads
heal healed healer healers heals heap heaps hear heard hearing hearings hears heart hearts heat
heated heater heaters heats heaven heavens heel heeled heels heir heirs held hello hellos helm
helmet helmets helms help helper helpers helps hem hems hen hens her herald heralded heralds herb
herbal herbals herbs herd herded herds here hermit hermits hero heroes heroic heroics heroine
heroines heron herons herring herrings hill hills him hinge hinges hint hints hip hips hire hires
his hiss hit hits hoard hoarded hoards hoarse hoe hoes hog hogs hoist hoists hold holder holders
holds hole holed holes holster holstered holsters home homes honest honor honored honors hood hoods
hoot hooted hoots hop hope hopes hops horde horded hordes horn horned hornet hornets horns horror
horrors horse horsed horses hose hosed hoses host hostage hostages hosted hostel hosteled hostels
hostess hostessed hostesses hostile hostiles hosts hot hotel hotels hots hotter hound hounds hour
hours house housed hover hovered hovers how hue hues hunt hunted hunter hunters hunts hurt hurts hut
huts ice ices icon icons icy ignore ignores ill image images imp impact impacts import imports
impress impresses imps inch inches income incomes inert inertia inflate inhale inherit inlet inlets
inn inner inns insect insects insert inserts insist insists inspect inspects inspire inspires
instant intact integer integers intense intent intents intern interns into ion ions irate iris
irises iron irons irony isle isles isolate isolates itch itches item items its lab labor labored
labors labs lace laced laces lad ladder ladders lads lag lags lair lairs lamb lambs lament laments
lamp lamps lance lanced lances land landed lands lane lanes lap lapel lapels laps lapse lapses lard
larded larder larders lards large larger larges largest laser lasers lash lashed lashes last lasted
lasts latch latched latches late later latest lather lathered lathers latte latter lattes lava law
lawn lawns laws lead leaded leader leaders leads leaf leafed leafs league leagued leagues lean
leaned leaner leans leap leaps leapt learn learned learner learners learns lease leased leases leash
leashed leashes least leather leathers leave leaved leaves led ledge ledges left leg legal legals
legend legends legs lemon lemons lend lends lens lenses lent less lesson lessons let lets letter
letters lever levered levers liar liars lice lichen lie lies life lift light lighter lighters lights
lilac lilacs limb limbs lime limes limp limps line linear liner liners lines lint lints lion lions
lip lips lisp lisps list listen lists lit liter literal literals liters litter litters little load
loaded loads loaf loafed loafer loafers loafs loan loaned loans lobe lobed lobes lobster local
locals locate located locates lodge lodges log logic logs lone loner loners long longed longer longs
loom looms loop loops loose loosen looses loot loots lord lorded lords lore lose loser losers loses
loss losses lost lot lotion lotions lots loud louder lounge lounged lounges love loved lover lovers
loves low lower lowered lowers lows lunar lung lunged lungs lure lured lures machine machines
magenta magic magics magnet magnets mail mails main mains male males malt malts man manage manager
managers manages mane manes mango manor manors mans mantel mantels mantle mantles map maple maples
maps marble marbles march marches mare mares margin margins marina marinas marine mariner mariners
marines maroon maroons marsh marshes martial mascot mascots mash mashes mason mass mast master
masters masts mat match matches mate mates math maths matinee matinees mats matter matters meal
meals mean meaner means meant meat meats meet meeting meetings meets melon melons melt melts men
menace menaces mental mentor mentors mercy mere meres merge merges merit merits merry mesh meshes
mess messes met metal metals meteor meteors meter meters mice might migrate migrates mile miles
mince minces mine miner mineral minerals miners mines minor minors mint mints miracle miracles
mirror mirrors mirth miser misers misery miss misses mission missions mist mister misters mists
misty mitten mittens moan moans moat moats mob mobile mobiles mobs moist moisten moistens molar
molars mole moles monarch money moneys monitor monitors monster monsters month months moon moonlit
moons moor moors moose mop mops moral morale morals more mores morsel morsels mortal mortals mortar
mortars mosaic moss mosses most motel motels moth mother mothers moths motion motions motor motors
motto mow mows nab nabs nag nags nail nails name names nap naps narrate narrated narrates narrow
narrowed narrows nation nations nature natures naval near neared nearer nearest nears neat neater
neatest nectar need needed needle needled needles needs neither neon nerve nerved nerves nest nested
nestle nestled nestles nests net nets neuron neurons never new newer news newt newts nice nicer
nicest niche niches niece nieces night nights nil nimble nine nines ninth ninths nip nips noble
nobles nod node nodes nods noise noises noisy none noon nor norm normal norms north nose nosed noses
nostril not notable notables notch notched notches note noted notes notice notices notion notions
noun nouns novel novels now nowhere nudge nudges nun nuns nurse nursed nurses nut nuts oaf oafs oar
oars oasis oat oath oaths oatmeal oboe oboes observe observed obtain obtains occur occurs ocean
oceans odd odds ode odes odor odors ogre ogres oil oils old older oldest omelet omelets omen omens
omit omits once one ones onion onions onset onsets onto opal opals open opener openers opens opera
operas operate operates opt option options opts oracle oracles oral orals orange oranges orb orbit
orbits orbs orchard orchards ordeal ordeals order ordered orders ore ores organ organic organics
organs orient orients ornate ostrich ostriches other others otter otters ounce ounces our out
outcast outdoor outdoors outer oval ovals oven ovens over overs owe owes owl owls own owner owners
owns oyster oysters pace paces pact pacts page pages pail pails pain pains paint painter painters
paints pair pairs pal palace palaces palate palates pale pales palette palettes pallet pallets palm
palms pals pan pane panel panels panes panic panics pans pant panther pants parasol parcel parcels
parent parents parole paroles parrot parrots part partial partials partner partners parts pass past
pasta paste pastel pastels pastes pastor pastors pasts pat patch patches patent patents path paths
patient patients patio patios patrol patrols patron patrons pats pattern patterns pea peace peaces
peach peaches pear pearl pearls pears peas peasant peat pecan pecans peel peels peer peers peg pegs
pelican pelicans pellet pellets pen pencil pencils pens percent percents perch perches perfect peril
perils permit permits persist persists person persons pest pester pesters pests pet petal petals
petite petites petrol pets phase phases phrase phrases piano pianos pie piece pieces pier pierce
pierces piers pies pig piglet piglets pigs pile piles pill pillar pillars pills pilot pilots pin
pinch pine pines pins pint pints pioneer pioneers pirate pirates piston pistons pit pitch pitcher
pitchers pitches pits pity placate placates place places plain plains plan plane planes planet
planets plans plant plants plasma plaster plasters plastic plastics plate plates platter platters
plea pleas please pleases pleat pleats pliers plot plots poach poaches poem poems poet poetic
poetics poetry poets point pointer pointers points poise poises poison polar pole poles police
polices polish polishes polite poll polls polo pony pool pools poor poorer porch porches pore pores
port portal portals porter porters portion portions ports pose poser posers poses posh post postage
postal poster posters postman posts pot potato potion potions pots potter potters pottery prairie
praise praises praline pralines prance prances preach preaches precise precises preface prefer
premise premises present presents press presses presto prestos pretty prey preys price prices priest
priests primate primates prime primes prince princes print printer printers prints prior priors
prism prisms prison prisons pro probe probes problem problems process processes promise promises
promote promotes prone pros prose protect protects protein proteins protest protests proton protons
pry raccoon race raced racer racers races radar radars raft rafter rag rage raged rages rags rail
rails rain rains raise raises ram ramble rambles ramp ramps rams ran ranch ranched rancher ranchers
ranches rang range ranged ranger rangers ranges ransom rant ranted rants rap raps raptor raptors
rare rared rares rascal rascals rash rashes rat rate rated rates rather rating ratings ratio ration
rations ratios rats rattle rattles rave raved raven ravened ravens raves raw reach reached reaches
react reacted reactor reactors reacts read reader readers reads real realm realms reals reap reaps
rear reared rears reason reasoned reasons rebate rebated rebates rebel rebels recall recalls recap
recaps receipt receipts recent recess recessed recesses recipe recipes recital recitals recite
recites reclaim reclaims recline recoil recoils record records recount recounts red reed reeds reef
reefed reefs reel reeled reels refer refers refine reflect refrain refund refunds refuse refused
refuses regain regains regal regaled regard regards region regions regret regrets regular regulars
reheat reheated reheats reign reigns rein reins relate related relates release released releases
relent relented relents relic relics relief relish relishes reload reloaded reloads remain remains
remit remits remorse remote remotes render rendered renders renew renewed renews renown renowned
rent rental rentals rented rents reopen reopens repair repairs repeat repeats repel repels repent
repents replace replaces replica replicas report reports reptile reptiles resent resented resents
reserve reserved reset resets resign resin resins resist resists resolve resolved resort resorted
resorts respect respects rest restart restarts rested restore restored restores rests retail retails
retain retains retire retires retreat retreats retro retros return returns reveal revealed reveals
reverse reversed reward rewards rhino rhinos rib ribs rice rices rich richer riches rifle rift rig
right rights rigs rim rims ring rings rinse rinses riot riots rip ripe ripen ripens rips rise risen
rises road roads roam roams roar roared roars roast roasted roaster roasters roasts rob robe robed
robes robin robins robot robots robs rod rode rodent rodents rodeo rodeos rods rogue rogues role
roles roll rolls romance romances room rooms roost roosted rooster roosters roosts root rooted roots
rope ropes rose roses rosette rosettes roster rosters rosy rot rotate rotated rotates rotor rotors
rots rotten round rounds route routed router routers routes rover rovers row rows rude rug rugs rule
ruled ruler rulers rules run rung rungs runner runners runs rural rush rushed rust rusted rut ruts
rye saber sacred sad sadden sadder saddle safe safer safes sag saga sage sages sags sail sailor
sailors sails saint salad salads sale sales saline salmon salon salons saloon salsa salsas salt
salted salts same sames sample sand sandal sandals sanded sands sane sang sangs sap saps sash sashes
sat satchel satchels satin satire satires sauce sauced saucer saunter save saved saw saws scald
scalds scale scaled scales scallop scallops scalp scalps scamper scan scans scar scarce scare scared
scares scarlet scars scatter scatters scene scenery scenes scenic scent scented scents scheme
schemes scholar scholars school schools science scold scolds scone scones scoop scooter scooters
scope scopes scorch scorched scorches score scored scorer scorers scores scorn scorned scorns scour
scoured scout scouted scrap scrape scrapes scraps scratch scratched scratches scream screams screech
screeches screen screened screens screw scribe script scripts scroll scrolls sea seal sealed seals
seam seams seaport seaports search searched searches seas season seasoned seasons seat seated seats
seaweed seaweeds second seconds secret secreted secrets section sections sector sectors sedan sedans
see seed seeded seeds seem seems seen sees seesaw seesawed segment select selected selects self sell
seller sellers sells seminar senate senates senator senators send sender senders sends senior
seniors sense sensed senses sensor sensors sent sentry serene serial serials series sermon sermons
serpent serpents servant serve served server sesame session set sets settle settler settlers settles
seven seventh several severe severed sew sewer sewers sews shade shaded shades shale shall shame
shames shape shapes shard shards share shared shares sharp sharps shatter shatters shave shaved she
shear sheared shears shed sheds sheep sheer sheered sheers sheet sheets shell shells shelter
sheltered shelters sherbet shin shine ship ships shirt shirts shoe shoes shone shoot shoots shop
shops shore shored shores short shorted shorten shortened shortens shorter shorts shot shots shout
shouted shove shoved shovel shoveled show shower shown shred shreds shrew shrine shut shutter siege
sieges sierra siesta sigh sighs sight sights sign silent sill sills silo silos simple sin since
sincere sing singer sins sip sips sir siren sirens sirs sister sisters sit site sites sits sitter
sitters slab slain slam slams slander slandered slanders slang slant slanted slants slap slaps slate
slated slates sled sleds sleep sleeps sleet sleeted sleets sleeve sleeved sleigh sleighs slender
slept slice slices slight slights slim slime slip slips slit slither slithers slits slogan slogans
slope slopes slot sloth sloths slots slow slowed slower slows slug slugs smart smarter smarts smash
smear smears smile smith smog smooth smooths snag snags snail snap snare snared snares snarl snarled
snarls sneer sneered sneers snip snips snob snore snored snores snort snorted snorts snout snow
snowed snows snug snugs soap soaps soar soared soars sob sober sobered soccer social socials society
soda sodas sofa sofas soil soils solace solaced solaces solar sold sole soled solemn soles solo
solos solve solved some son sonar sonars sonata sonatas song songs sonic sonnet sons soon sooner
soot soothe soothed soothes soprano sorbet sore sores sorry sort sorted sorts soul souls sound
sounds sour source sourced soured sours south sow sows soy spa space spaces span spaniel spare
spares spas spear spears special specials species speech speeches spell spells spent sphere spheres
spice spices spicy spill spills spin spinal spine spines spins spiral spirals spire spires spirit
spirits spite spites splash splat splats splint split splits spoil spoils spool spoon spore spores
sport sports sporty spot spots sprain spree sprees sprig sprigs sprint sprints sprite sprites spy
stable stabled stage stages stain stair stairs stale staled stales stall stalls stamina stamp stance
stances stand stands staple stapler staplers staples star starch starched starches stare stared
stares starlet starlets starlit stars start started starter starters startle startles starts starve
starved stash stashed stashes state stated states static statics station statue stature steal steals
stealth steam steamer steamers steams steed steeds steel steeled steels steep steeple steeples
steeps steer steered steers stellar stem stems stench stenches stencil step steps stereo stereos
stern sterns stew still stills stilt stilts sting stir stirs stitch stitches stole stolen stoles
stomach stomp stomps stone stoned stones stood stool stools stoop stop stops storage store stored
stores storm storms stormy story stout stove strain strait straits strand stranded strands strange
strap straps straw stream streams street streets stress stressed stresses stretch stretches strict
string strip stripe stripes strips strode stroll strolls strong strut student stunt stunted sty such
sue sues sugar sugared sugars sun sundae sundaes sung suns sure surf surfed surfer surfers surfs
surge surged surges swam swan swans swarm swear swears sweat sweater sweet sweeter swim swine swing
switch sword swords swore sworn system systems tab table tabled tables tablet tablets tabs taco
tacos tact tag tags tail tailor tailors tails tale talent talents tales tall taller talon talons
tame tames tamper tampers tan tango tangos tans tap tape taper tapers tapes taps tar target targets
tars tart tartan tartans tarted tarts tassel tasseled tassels taste tasted tastes taunt taunted
taunts tavern taverns tea teach teacher teachers teaches teal teals team teams teapot teapots tear
teared tears teas tease teased teaser teasers teases teen teens teeth tell tells temper tempers
tempest tempests tempo tempos ten tenant tenants tend tended tender tendered tenders tends tennis
tenor tenors tens tense tensed tenses tension tent tenth tenths tents term terms terrace terraces
terrain terrains terrier terriers terror terrors test tests than that thaw thaws the theater
theaters their theirs them theme themes then there thermal thermals thermos thermoses these theses
thesis thief thin thing things thins thirst thirsts this thistle thistles thorn thorns those thread
threaded threads threat threats three threes threw thrice thrill thrills throat throats throne
thrones throw thrown throws thud thuds thunder thunders tiara tiaras tie tier tiers ties tiger
tigers tight tights tile tiles till tills tilt tilts timber timbers time timer timers times tin tins
tinsel tint tints tiny tip tips tiptoe tiptoes tire tires title titles toad toads toast toasted
toaster toasters toasts toddler toddlers toe toes toga togas toil toilet toilets toils told toll
tolls tomato tomb tombs ton tone toned tones tonic tonics tons too tool tools tooth toothed top
topic topics tops torch torched torches tore torn tornado torrent torrents torso torsos toss tossed
tosses total totals totem totems toucan toucans touch touched touches tour toured tours tow tower
towers town towns tows toy toys trace traced traces tractor tractors trade traded trader traders
trades tragic trail trailer trailers trails train trainee trainees trainer trainers trains trait
traitor traitors traits tram tramp trample tramples tramps trams trance trances transit trap traps
trash trashed trashes travel traveled travels tread treads treason treat treats treble trebled
trebles tree treed trees trellis trellises tremor tremors trench trenched trenches trend trended
trends trial trials tribal tribe tribes tries trifle trim trims trio trios trip triple triples trips
troll trolls troop trooper troopers troops tropic tropics trot trots trout trouts truant truanted
truants truce truces true trued trues trust trusted truth truths try tuna tunas tundra tundras tune
tuned tuner tuners tunes turn turned turns turret turrets tutor tutored tutors twice twig twigs twin
twine twines twins twist twister two twos type types under undo unfold unfolds unless unload unloads
unreal unrest unsafe unseen urge urged urges urn urns usage usages use used user users uses usher
utter utters valet valeted valets van vans vase vast vat vats vendor vendors vent vented vents
veranda verandas verb verbs verse versed vest vested vet veteran veterans veto vetoed vets vote
voted voter voters votes wade wades wafer wafers wag wage waged wager wagered wagers wages wagon
wagons wags waist wait waiter waiters waits walrus walruses wand wander wanders wands want wants war
ward warden wardens wards warm warmer warmers warms warmth warn warned warns warrior warriors wars
wart warts was wash washer waste waster watch watches water waters wear wears weasel weaseled
weasels weather weathers wed wedge wedges weed weeds weigh weighs weight weights welfare went were
west western wet what wheat when where whereas wheres whine whiner whiners whines white whites who
whose wig wigs win wince winces wine wines wing wings wins winter winters wire wires wise wiser wish
wit witch witches with wits woe woes wolf wolfed wolfs woman women won wonder wonders word words
wore world worlds worm worms worn worse worsen worsened worsens worst worth would woulds wound
wounds wrangle wrangled wrangles wreath wreaths wren wrench wrenches wrens wrist write writer
writers writes wrong wronged wrongs wrote yes yet
