14 simmering asparagus, simmer grasps iguana, miser grasp again sum, miser gas gain sum rap
13 metropolis passport, imports pastor slope, moist sport slope rap, its sort slope rap mop
15 turmeric cantaloupe, recruit palace mount, truce place mount air, cure cap mount air let
13 continent hailstone, contain honest inlet, tonic shone inlet ant, coin shone let ant tin
3 researcher geometry, careers merge theory, erase merge other cry, erase gem tore cry her
2 cafeteria raspberry, fairest prayer brace, after repay brace sir, after ape bare sir cry
6 seashell eucalyptus, lashes pulleys acute, leash pulse acute sly, ash plus acute sly eel
3 marinade grapefruit, fireman pirate guard, finer irate guard map, fern air guard map tie
13 housework nightgown, shower knowing ought, horse known ought wig, her know ought wig son
3 mysterious generous, mousse gesture irony, mouse surge irony set, mouse rug iron set yes
14 cartwheel boomerang, cheater among bowler, cater among below her, cart ago below her men
14 incredible radiance, decline raider cabin, niece rider cabin lad, nice rider ban lad ice
16 restaurant saucepan, saunter sauna carpet, nurse sauna cater apt, run sauna acre apt set
13 girlfriend farewell, finger welfare drill, grief feral drill new, fire elf drill new rag
12 lakeside snowmobile, ideals mobiles woken, ideal slime woken sob, aid isle woken sob elm
5 compassion courtesy, mosaics county poser, amiss count poser coy, amiss cot pore coy sun
6 chandelier computer, denial crumpet chore, alien crept chore mud, lie crept echo mud ran
5 compliment pleasant, comment pastel plain, comet slept plain man, come pest plan man lit
4 playmate somersault, oatmeal assert lumpy, metal asset lumpy oar, elm east lumpy oar sat
11 ballerina accordion, liable raccoon drain, able acorn drain coil, able acorn din oil car
3 stopwatch scorecard, podcast scarce throw, pacts scare throw cod, cap scar throw cod set
8 nasturtium sycamore, tsunami mayors truce, minus mayor truce sat, minus arm cure sat toy
15 stretching marathon, tighten anchor smart, night acorn smart the, night car mast the nor
3 limestone hurricane, outline enrich smear, inlet niche smear our, inlet chin arm our see
4 barnacle kingfisher, balance shrink grief, cable shark grief inn, cab rash grief inn elk
15 bestseller souvenir, trebles insure solve, sleet nurse solve rib, else run solve rib set
4 creative respectful, active reflect purse, evict elect purse far, ice elect spur far vet
4 decoration bathroom, cartoon booth admire, acorn booth media rot, acorn boot aid rot hem
5 riverside sandstorm, divers stardom resin, diver storm resin sad, diver sort sir sad men
3 challenge solitaire, angelic satire hello, align stare hello ice, gain rest hole ice all
12 priceless fortunate, eclipse nature frost, slice tuner frost ape, isle net frost ape cur
15 violinist rehearsal, violins healer stair, lion healer stir visa, lion earl its visa her
4 predator wildebeest, depart website older, adept sweet older rib, adept ewe lord rib set
13 airplane parliament, alpine mineral apart, alien learn apart imp, alien earl apt imp ran
8 dictionary comedian, dairy nomadic notice, dairy nomad tonic ice, airy mad tonic ice nod
10 traveler technology, veteran clothe glory, event cloth glory are, vet clot glory are hen
10 vineyard lighthouse, invader sleigh youth, raven glide youth his, raven deli hot his guy
13 mechanic electrical, cancel article chime, clean relic chime act, clan relic hem act ice
16 spaghetti enchilada, tights pelican ahead, sight clean ahead pit, sigh can ahead pit let
7 skyscraper boutique, scrape bouquet risky, caper quote risky bus, ace quote risk bus pry
6 barbecue minestrone, embrace entire bonus, amber enter bonus ice, amber teen bus ice nor
3 monument stagecoach, amount catches gnome, mount catch gnome sea, mount chat men sea cog
5 espresso clementine, presses entice lemon, press niece lemon set, press ice lone set men
3 arithmetic diameter, imitate termed chair, admit meter chair tie, admit mere car tie hit
6 earthworm armadillo, mortar admiral whole, armor drama whole lit, arm drama hole lit row
4 receipts journalism, precise majors until, crisp major until see, crisp jam lint see our
4 sensible gentleness, lenses nestles begin, sense lent begin less, sense let beg less inn
15 composer drawbridge, compare bridge sword, caper ridge sword mob, acre red sword mob pig
6 handstand victories, sadden visitor chant, sedan visit chant rod, sand visit act rod hen
13 publisher consonant, publish cannon store, plush bacon store inn, lush bacon set inn pro
14 astronaut sprinkler, natural ripens stork, altar ripen stork sun, tar rein stork sun lap
7 crosswalk ambulance, scrawl sunbeam cloak, crawl beams cloak sun, claw base lock sun arm
2 handshake centuries, shaken intrude chase, shake diner chase nut, shake den ache nut sir
4 chestnut dinnertime, student intern chime, stunt inert chime den, nut rent chime den its
3 daydream consistent, dreamy section stand, dream onset stand icy, arm nest stand icy doe
2 mistletoe driftwood, titles redwood motif, stilt rodeo motif dew, its door motif dew let
6 charitable enormous, caliber reason mouth, brace arose mouth nil, ace arose moth nil rub
5 recreation leapfrog, caterer golfer piano, racer forge piano let, racer ego pain let for
3 technician platform, ancient formal pitch, cane flora pitch mint, cane far chip mint lot
10 waitress gooseberry, stairs brewery goose, stair berry goose sew, its berry goes sew oar
11 architect principal, tactic praline chirp, attic liner chirp cap, act liner rich cap pit
6 reliable thoughtful, liberal though flute, ball ought flute heir, all got flute heir hub
2 chalkboard cylinder, broadly cinder chalk, badly cider chalk nor, bald ice chalk nor dry
5 crustacean wildlife, curtain willed cafes, tunic dwell cafes air, cut dwell case air fin
4 roundabout teachers, auburn teacher stood, urban cater stood hue, ban acre stood hue rut
4 sweetness hamburger, sweeten burger smash, tense grub smash were, set grub mass were hen
6 itinerary classroom, reality across minor, irate cross minor lay, air cross iron lay met
13 practice scoreboard, predict coarse cobra, cider scare cobra opt, cider care car opt sob
6 radishes strawberry, seabird starry shrew, beard stray shrew sir, bad star shrew sir rye
15 underwater campfire, intrude camper wafer, inert caper wafer mud, rent ace wafer mud rip
7 secretary colleague, secret courage alley, reset cargo alley cue, reset ago yell cue car
6 poinsettia sunbathe, petunia absent hoist, unite beast hoist nap, nut base hoist nap tie
2 leftovers delicious, resolve disco futile, serve disco flute oil, serve cod fuel oil its
13 badminton spectator, bandit protect mason, bandit crop moan test, and crop moan test bit
13 birdhouse dragonfly, boulder dragon fishy, older groan fishy bud, lord nor fishy bud age
12 cornstarch coleslaw, scratch locals owner, crash calls owner cot, crash call nor cot sew
15 cuttlefish creature, futile cheater crust, flute earth crust ice, felt art crust ice hue
12 terminal laboratory, retail notably armor, liter baton armor lay, liter ant roam lay orb
8 buttermilk rosemary, rebuilt stormy maker, built storm maker rye, but storm mark rye lie
6 freshwater heatwave, weather weaver shaft, there weave shaft raw, her weave fast raw the
5 sportsman treadmill, tramps tallied norms, smart dealt norms lip, smart lad norm lip set
16 thankful reflection, flaunt neither flock, fault inert flock hen, flu inert folk hen act
4 bulldozer speedboat, boulder depots blaze, older depot blaze bus, led depot zeal bus orb
10 twilight hemisphere, whittle empire highs, white prime highs let, white imp sigh let her
4 semifinal shortstop, finales troops smith, false roost smith nip, elf roost mist nip ash
15 honeycomb coriander, economy border chain, money order chain cob, money red chin cob oar
6 backstroke pinwheel, bracket nephew kilos, back nephew silk tore, back hen silk tore pew
2 veterinary seahorse, variety ashore sneer, earth arose sneer ivy, art arose seen ivy her
11 crossword bookstore, swords booster crook, sword store crook sob, rod rest crook sob sow
15 impossible romantic, mobiles action prism, slime tonic prism boa, elm coin prism boa its
14 croissant sweetener, across sweeten inert, cross tense inert awe, cross see rent awe tin
6 magnetic crossroads, garment across disco, agent cross disco arm, age cross disc arm not
4 snorkeling halftime, snorkel finale might, snore final might elk, rose fan might elk nil
12 paintbrush baritone, painter obtain brush, irate baton brush nip, irate ant bush nip orb
7 woodpecker cardinal, proceed inward cloak, decor drain cloak pew, code arid lack pew nor
13 radiator spectacles, traitor escape scald, trait cease scald pro, art case scald pro tie
2 princess photograph, princes graph photos, crisp graph shoot pen, crisp rag host pen hop
6 ferryboat shipwreck, crafty whisker probe, craft skier probe why, craft risk pro why bee
4 masterwork carnival, mortars naval wicker, armor naval wreck its, arm lava wreck its nor
8 supervisor engineer, priors genuine serve, prior genie serve sun, prior gene eve sun sir
6 teenager impressive, garnet premise sieve, anger miser sieve pet, rang rim sieve pet see
5 fundraiser softball, frauds ballots finer, fraud stall finer sob, fraud all fern sob its
2 sandpiper groundhog, perhaps ground doing, sharp round doing peg, harp rod doing peg sun
3 hilarious entertain, nourish attire alien, rhino trait alien sue, iron art alien sue hit
14 condiments cardamom, misted command acorn, midst comma acorn den, dim comma corn den sat
2 homework downstairs, somehow inward stork, whose drain stork mow, show air stork mow den
15 politeness patience, piston entice asleep, point niece lapse set, into ice lapse set pen
14 sunscreen spacewalk, unscrew places snake, curse clasp snake new, cur clasp sank new see
4 character puppeteer, charter pepper acute, archer peep cute part, acre peep cut part her
16 fascinate glamorous, casino glamour feast, sonic mural feast ago, son mural fast ago ice
14 manuscript reporter, turnips porter cream, spurt retro cream nip, spur retro car nip met
10 medalist goalkeeper, mislead keeper gloat, amid keeper goat sell, aim keep goat sell red
12 pineapple seasoning, alpine pension gapes, panel noise gapes nip, lane noise gas nip pep
16 kindness comforting, sinned forming stock, send inform cost king, end firm cost king son
4 expedition overcast, pixie octaves rodent, pixie coast drone vet, pie coat drone vet six
16 refreshing dumpling, finger lumping shred, finger glum herd snip, fern glum her snip dig
15 cathedral fisherman, chalet fireman shard, cheat frame shard nil, ace farm shard nil the
16 energetic encourage, center courage genie, enter cargo genie cue, rent car genie cue ego
4 barometer dandelion, rebate android lemon, beret radio lemon and, beet air lemon and rod
13 shellfish wholesome, himself wholes holes, films whole holes she, slim howl hose she elf
2 employee instructor, lemony tourist creep, money strut creep oil, men rust creep oil toy
14 stepladder suitcase, paddles siesta truce, lapse asset truce did, lap asset cure did set
16 cranberry pistachio, nearby chariot crisp, yearn choir crisp bat, earn choir sip bat cry
16 evergreen landscape, revenge candle spare, nerve dance spare gel, even can spare gel red
3 cheesecake truffles, cheeks truffle cease, cheek felt cease surf, cheek elf ace surf set
4 shipyard percentage, sprayed carpet hinge, drape caper hinge sty, drape acre hen sty pig
3 peppermint smoothie, temper moisten hippo, meter moist hippo pen, meet moist hip pen pro
12 fabulous bridesmaid, famous seabird build, foams arise build bud, foam arise lid bud bus
15 banister clothespin, brains inspect hotel, basin scent hotel rip, ban scent hole rip its
13 raincoat greenhouse, carton heroine usage, acorn heron usage tie, acorn hen sage tie our
12 container homeowner, notice nowhere manor, tonic heron manor ewe, coin hen manor ewe rot
12 sprinkles breakfast, persist bakers flank, press brake flank its, press bark fan its elk
16 goldsmith physician, mighty spinach solid, might chain solid spy, him chain slid spy got
13 harmonica sculpture, marina cluster pouch, alarm curse pouch tin, alarm cur chop tin sue
13 typewriter sidewalk, twister wailed perky, wrist ideal perky wet, wrist aid prey wet elk
16 blackbird angelfish, brick lashing fabled, brick slang fable hid, brick sang elf hid lab
3 geranium atmosphere, grime seaport humane, grime arose human pet, grim arose man pet hue
5 silverfish stingray, shrivel grainy fists, liver grain fists shy, live rang fist shy sir
5 apprentice latitude, neater dictate pupil, eaten attic pupil red, neat act pupil red tie
15 ringmaster ceremony, insert acronym merge, stern manor merge icy, nest arm merge icy nor
12 equation pharmacist, antique charms patio, quiet crash patio man, quiet cash oat man rip
3 dishwasher postcard, radish podcast shrew, shard coast shrew dip, ash cast shrew dip rod
15 underbrush sunlight, burden hurting slush, under night slush rub, den hint slush rub rug
2 fraction ambassador, factors aboard mains, coast board mains far, cost boar main far sad
15 appetizer marmalade, repeat mermaid plaza, eater dream plaza imp, are dare plaza imp met
14 mandolin handicraft, almond radiant finch, nomad train finch lad, moan ant finch lad rid
6 newspaper household, happens housed lower, phase hosed lower pun, phase dose low pun her
16 escalator passenger, coaster sprang easel, cater grasp easel son, acre gasp else son art
14 simplicity harmless, simply crashes limit, limps chess limit ray, slim chess lit ray imp
12 lightning afternoon, nothing ornate fling, ninth tenor fling ago, hint nor fling ago net
6 teakettle margarine, kettle manager irate, leek manage tier tart, leek age tier tart man
3 holidays invitation, holiday nation visit, daily onion visit hat, dial onion sit hat ivy
15 trophies weightless, poster sleighs white, poser sighs white let, poser hiss the let wig
16 tricycle blacksmith, trickle climbs yacht, clerk climb yacht its, elk climb chat its cry
12 hyacinth wilderness, sanity slender which, nasty sneer which lid, sty seen which lid ran
3 detergent carpenter, tender percent grate, trend creep grate net, rent creep tag net red
13 lacrosse tournament, coarse remnant lotus, scare meant lotus nor, care man lotus nor set
3 persimmon guacamole, senior plumage comma, noise ample comma rug, ion lamp comma rug see
2 equatorial tropical, tailor apricot equal, ratio actor equal lip, air cart equal lip too
3 sandpaper courtyard, parade corrupt sandy, drape court sandy rap, ape court sand rap dry
12 answering yesterday, regain dynasty sewer, grain nasty sewer dye, gain sty sewer dye ran
8 headlights students, lashed student sight, shade stunt sight led, dash nut sight led set
5 performer backstage, perform basket grace, form beast grace perk, form base car perk get
3 journeys blackboard, journey black boards, enjoy black roads rub, joy black soar rub den
13 handsome attractive, moaned attract hives, moaned tact hive star, amend act hive sat rot
7 pedestrian governor, despair govern tenor, spare grove tenor din, pear grove nor din set
15 friendship daughter, hinder upgrade shift, diner drape shift hug, rind ape shift hug red
3 spacecraft wanderer, accepts earner dwarf, space enter dwarf car, cap rent dwarf car see
5 listening talkative, glisten intake vital, sling taken vital tie, sign ant vital tie elk
12 lampshade embroider, ashamed bolder prime, shame older prime bad, mesh led prime bad oar
4 perfection colorful, enforce color uplift, fence color tulip for, fence cool lip for rut
12 overture needlework, router weekend lover, outer keen lover drew, our keen lore drew vet
11 primrose springtime, promise spring merit, prime sprig merit son, pie sprig term son rim
4 watermelon licorice, trowel calorie mince, lower carol mince tie, lore car mince tie low
11 waterfall volcanoes, wallet volcano safer, tall colon safer wave, all colon far wave set
7 stepfather favorite, feather faster pivot, after feast pivot her, art fast pivot her fee
7 mozzarella appetite, morale palette pizza, realm leapt pizza toe, real apt pizza toe elm
3 albatross ostriches, labors ostrich asset, solar shirt asset cob, solar stir sat cob she
5 director graduation, creator around digit, actor round digit are, car undo digit are rot
16 president steamboat, despite batter mason, speed treat mason bit, deep art mason bit set
7 popularity delicate, layout dialect piper, layout clad pipe tier, lay clad pipe tier out
11 carpeting bookshelf, reaping booths fleck, anger boost fleck hip, earn sob fleck hip got
14 astronomer captains, ransom captain store, manor panic store sat, man panic rose sat rot
11 paperclip appliance, clipper appeal panic, peril apple panic cap, pier apple can cap lip
2 boulevard departure, durable update rover, blur update over dare, blur apt over dare due
2 gigantic confidence, caging confine cited, caging nice dice font, can nice dice font gig
6 triathlon wrestling, thrown glisten trail, north glint trail sew, horn glint art sew lit
4 ancestor bridegroom, corset bedroom grain, crest broom grain doe, crest boom ran doe rig
6 upholstery shoelace, result eyelash pooch, lures leash pooch yet, sure she pooch yet all
7 wonderful happiness, unfold happens wiser, fund happen rise slow, fund app rise slow hen
7 briefcase apartment, fabrics tamper eaten, fabric mare neat pest, cab mare neat pest fir
11 dashboard streetcar, aboard scatter shred, board cater shred sat, bad acre shred sat rot
15 doghouse whimpering, housed whimper going, hosed wiper going hum, doe wiper gong hum his
13 pepperoni artichoke, pioneer racket hippo, prone creak hippo tie, open creak hip tie pro
16 clarinet troubadour, canter burrito aloud, cater orbit aloud run, ace orbit dual run rot
16 pleasure grandchild, leaped darling crush, pedal align crush red, led align rush red cap
14 tortilla tablecloth, literal blotch total, liter cloth total lab, lit clot total lab her
15 campground overtime, gumdrop motive crane, trump movie crane dog, put move crane dog rim
12 livestock porcupine, voices pointer pluck, voice prone pluck its, cove nor pluck its pie
13 windowsill portrait, window airport still, widow prior still ant, wow prior list ant lid
12 starling chimpanzee, splint machine graze, split chain graze men, lisp can graze men hit
6 miniature fantastic, minute intact safari, unite attic fairs man, unite act fair man its
16 telephone comforter, pothole tremor fence, hotel retro fence mop, lot tore fence mop her
15 elephant salamander, planet ashamed learn, leapt shade learn man, late dash earl man pen
15 shoreline astronomy, heroine stormy salon, rhino storm salon eye, horn most loan eye sir
12 nutrition nectarine, tuition intern crane, into inert crane unit, into inert ace tin run
8 locomotive merchant, motive romance cloth, movie acorn cloth met, move car cloth met ion
15 tarantula centipede, natural depict eaten, lunar tepid eaten act, lunar diet ate act pen
5 laundromat basement, dormant senate album, nomad tense album art, nomad see lamb art nut
12 goldfinch wolverine, folding clover whine, fling clove whine rod, fig clove when rod nil
12 cheerful triumphant, cheer triumph flaunt, cheer mirth fault pun, cheer him flat pun rut
12 cartoonist sentence, action consent reset, tonic onset reset can, coin nest rest can toe
13 sprouting avalanche, pouting naval search, input naval crash ego, nip lava crash ego nut
3 migration crocodile, organic cooler timid, organ color timid ice, nor cool timid ice rag
13 skateboard playtime, boasted timely parka, beast dimly parka toe, beast dim park toe lay
5 folklore apostrophe, loafer prophet looks, feral other looks pop, elf other solo pop ark
14 microphone calendar, hormone cradle panic, honor cedar panic elm, horn ace panic elm rod
2 tenderness grateful, resents falter nudge, stern feral nudge set, rest elf nudge set ran
8 gingersnap meringue, sprang genuine grime, grasp genie grime nun, gap gene grime nun sir
16 festival collection, fillets notice vocal, still tonic vocal fee, list cot vocal fee nil
11 children generation, hinder granite clone, diner anger clone hit, den earn clone hit rig
2 surprise silhouette, stirrup elites house, spurt elite house sir, rust eel house sir pit
14 flourish convenient, fourths novice linen, forth voice linen sun, for cove linen sun hit
4 literature sculptor, trailer locust erupt, liter lotus erupt car, let lotus true car rip
13 dinnerware molasses, wander aimless snore, drawn amiss snore eel, and miss snore eel raw
5 confetti marionette, fiction neater totem, tonic eaten totem fir, coin ate totem fir net
5 plaything endurance, playing endure chant, lying under chant ape, lying den chat ape run
15 playground electric, proudly circle agent, drop circle neat ugly, pod relic net ugly car
6 flowerpot adventure, flower venture adopt, lower event adopt fur, lower even apt fur dot
2 enthusiasm question, tsunami quotes shine, saint quote shine sum, tin quote shin sum sea
8 wildflower sapphire, filler perhaps widow, frill paper widow she, fill paper wow she rid
12 graduate programmer, grated rampage rumor, grade grape rumor mat, dare peg rumor mat rag
12 tornadoes turquoise, rodent serious quota, drone issue quota rot, done sue quota rot sir
11 vacation adventurer, vacant venture radio, vacant even arid tour, act even arid tour van
13 adolescent tireless, enclose resist dealt, clone rises dealt set, clone rise led set sat
12 lifeboat windshield, foiled swindle habit, field slide habit now, deli slide hat now fib
3 waterfront hillside, narrow stilled thief, arrow still thief den, arrow list hit den elf
4 partridge alligator, rapid gorilla target, rapid grill grate oat, drip girl rate oat lag
15 shortcake vegetable, skater voltage beech, skate glove beech art, ask love beech art get
16 snowstorm moonlight, months looming worst, moths gloom worst inn, host log worst inn mom
12 eggplant silverware, pageant swerve grill, agent serve grill paw, ant serve girl paw gel
2 township helicopter, piston pitcher whole, point chirp whole set, nip chip whole set rot
4 sprinter gymnastics, insert gymnast crisp, stern misty crisp nag, stern mist sip nag cry
2 navigator chemistry, ration chemist gravy, rain chest gravy omit, ran chest rag omit ivy
6 honorable important, manhole patron orbit, lemon apron orbit hat, lemon nap riot hat orb
15 barbershop railroad, barbers hairdo polar, saber hoard polar rib, are hard polar rib sob
15 wrestler pentathlon, wrestle planet north, sewer plant north let, sew plant torn let her
3 profession postmark, proofs postman skier, proof stamp skier son, proof map risk son set
6 watercress doughnut, straws toughen crude, stars tough crude new, stars hog rude new cut
14 butterfly nocturnal, flutter cannot burly, tuft cannot blur rely, tuft can blur rely not
6 sunglasses recliner, unless recline grass, unless rice rags lens, less rice gas lens run
14 watershed snowbound, watered bounds shown, trade bonus shown dew, art bonus show dew den
13 versatile enjoyable, relates enjoy viable, reset enjoy alive lab, see enjoy live lab art
12 masquerade applause, measure appeal squad, amuse apple squad are, emu leap squad are sap
7 menagerie greyhound, marine younger hedge, miner rogue hedge any, rein ogre edge any hum
5 passionate timeless, passion elites steam, oasis sleet steam nip, oasis eel mast nip set
5 coastline carnation, section ration canal, scent ratio canal ion, nest air canal ion cot
2 overcoat television, cartoon violet sieve, actor olive sieve not, car live sieve not too
16 blueberry casserole, rubbery closer easel, berry close easel rub, rye close else rub bar
2 camouflage reindeer, courage reined flame, rogue diner flame ace, ogre dine male ace fur
12 roommate resolution, motor erosion amulet, motor noise metal our, motor ion male our set
15 lemonade tortellini, emerald little onion, realm title onion led, are tilt onion led elm
6 meadowlark antelope, meadow eternal polka, mowed learn polka ate, mow earl polka ate den
11 volunteer discovery, venture disco overly, venue disco lover try, venue cod love try sir
5 baguette patisserie, statue pirates beige, state arise beige put, ate rise beige put sat
16 rainstorm buttercup, ration crumpet burst, train truce burst mop, rant cur burst mop tie
11 hairbrush batteries, rubbish attire share, brush irate share bit, brush air hare bit set
11 nostalgia godfather, against gather flood, giant earth flood gas, giant ear fold gas hot
6 spotlight legendary, tonight grayed spell, night grade spell toy, hint drag sell toy peg
13 mayonnaise porridge, seminar period agony, smear pride agony ion, arm drip agony ion see
12 customer courthouse, costume chorus outer, mouse crush outer cot, mouse cur tour cot she
6 galleries saxophone, eagles phoenix solar, eagle phone solar six, eagle hen also six pro
5 cardboard residence, boarded cinder scare, beard cider scare nod, bad rice scare nod red
5 lunchtime cornbread, lichen comrade burnt, niche cream burnt old, chin acre burn old met
6 fireside buttonhole, defies outline broth, feeds unite broth oil, fed unit broth oil see
14 trombone orchestral, mentor holster cobra, tenor short cobra elm, tenor host car elm orb
4 understand heritage, saunter gather dined, nurse earth dined tag, sun earth dine tag red
12 chameleon orangutan, manhole nougat crane, alone tango crane hum, aloe nag crane hum not
15 stepmother gracious, thermos cougar spite, other cargo spite sum, hero car spite sum got
14 paramedic bartender, cramped neater braid, cramp eaten braid red, camp eaten bar red rid
11 planetary goldenrod, pantry drooled angel, party drool angel den, try door angel den lap
2 wallpaper polishing, appeal sloping whirl, apple spoil whirl nag, lap silo whirl nag pep
4 competitor sledding, protect misled doing, crept slime doing dot, crept lime dig dot son
16 rectangle policeman, neglect cinema polar, elect mince polar nag, elect mice lap nag nor
11 riverbank cloudless, banker clouds silver, brake scold liver sun, bar cods liver sun elk
16 gymnasium amusement, amusing senate mummy, minus eaten mummy gas, sun teen mummy gas aim
16 herbivore scavenger, hover engrave scribe, hover anger cribs eve, over rang crib eve she
3 guitarist gathering, guitars regain tight, sugar grain tight tie, sugar grin hit tie tag
7 godmother playfully, method playful glory, homed fully glory apt, home fully log apt dry
15 celebrate animation, rebate contain email, eater tonic email ban, eater coin aim ban let
16 mealtime tablespoon, matinee pastel bloom, eaten least bloom imp, ant east bloom imp eel
6 summertime forecast, tummies corset frame, suite crest frame mom, its crest fare mom emu
11 bracelet broomstick, cereal bottoms brick, clear boost brick met, acre sob brick met lot
10 dialogue journalist, goalie juniors adult, agile joins adult our, gale join dual our its
3 supportive strength, support tenths giver, spurt tents giver hop, spurt nest rig hop vet
6 shoemaker longitude, remake indulge shoot, maker nudge shoot lie, make den shoot lie rug
11 sandstone meteorite, instead meteor onset, aside meter onset not, said mere nest not toe
3 cardigan stationery, grainy station cedar, grain saint cedar toy, gain ant cedar toy sir
5 farmhouse nightfall, fourth falling shame, forth align shame flu, for align mash flu the
6 submarine scientist, turbine insect amiss, unite scent amiss rib, tie cent amiss rib sun
11 celestial cornfield, elastic finder cello, scale diner cello fit, case red cello fit nil
16 tomorrow dependable, motor enabled powder, motor blade power den, motor able pew den rod
10 homeland headphones, manhole phoned shade, lemon phone shade had, lone hen shade had mop
12 aerospace locksmith, operas chemist cloak, arose chest cloak imp, arose she lack imp cot
7 volleyball strategy, lovable target slyly, ball grate slyly veto, ball age slyly vet rot
12 adorable creativity, labored cavity irate, able cavity tier road, able act tier road ivy
8 toothbrush decorate, robust reached tooth, burst reach tooth doe, burst car hoot doe the
15 invisible gratitude, sieving attire build, given irate build its, give air build its net
2 asteroid wintertime, teaser written idiom, reset twine idiom art, rest new idiom art tie
12 professor assistant, posers transit sofas, press stair sofas not, press sat sofa not sir
2 swallowing mackerel, swallow remake cling, allow maker cling sew, all make cling sew row
16 marvelous brilliant, overall tribal minus, lover trail minus lab, lover rail sum lab tin
14 spaceship marshland, mishaps sandal perch, smash salad perch nip, mass lad perch nip ash
6 narrative cinematic, native ceramic train, naive crime train act, vain crime air act net
14 snowdrift satellite, florist latest widen, first least widen lot, first east dew lot nil
16 treasure soundtrack, teaser around struck, eater round crust ask, tree duo crust ask ran
7 delightful spotless, dullest slopes fight, dulls loses fight pet, dull loss gift pet she
6 lifeguard peninsula, failure spinal nudge, flair plain nudge sue, fail lip nudge sue ran
14 splendid optimistic, spindle topics timid, lends topic timid sip, lens cot timid sip dip
15 necklace renovation, conceal ravine token, clone naive token car, clone vein net car oak
3 basketball champion, kebabs phantom lilac, kebab month lilac sap, beak moth call sap bin
5 teaspoon cornflakes, nonstop coarse flake, spoon scare flake not, spoon care elf not ask
16 greetings companion, resign caption gnome, resin paint gnome cog, rein ant gnome cog sip
11 laughter watercolor, lather trowel cougar, alert lower cargo hut, alert lore cog hut raw
11 pastimes racecourse, impress coarse acute, miser score acute sap, miser core act sap sue
4 bedspread staircase, spread actress abide, spare crest abide sad, ape crest bead sad sir
4 blackberry portions, barely protons brick, bare snort brick ploy, bar nor brick ploy set
16 triangle motorcycle, garnet trolley comic, agent troll comic rye, ant roll comic rye get
16 thermostat tapestry, shatter pastry totem, start party totem she, star apt totem she try
14 retriever tentacles, terrier castle event, retire cast vent reel, tree act vent reel sir
7 remarkable artistic, breaker artist claim, rare artist calm bike, rare art calm bike its
14 smartphone bathrobe, phantom breath sober, month bathe sober rap, month bat bore rap she
5 experiment elevator, extreme reveal point, exert ever point male, exert eve into elm rap
4 surfboard snowflake, forward flakes bonus, arrow flask bonus fed, arrow ask snob fed flu
3 discount assignment, suction stings amend, count signs amend its, cot sign amend its sun
12 bookcase sweatshirt, cookers sweats habit, crook asset habit sew, cook asset hat sew rib
10 carousel decorative, closure create avoid, close eater avoid cur, close are avid cur toe
11 sparkling curiosity, pairing courts silky, grain court silky sip, rain cot silky sip rug
3 grassland whirlpool, garland whirl spools, grand whirl solos lap, nag whirl loss lap rod
3 waterways riverboat, sweaty vibrate arrow, yeast brave arrow wit, easy bar arrow wit vet
8 pillowcase ornament, scallop retain women, local inert women sap, all inert omen sap cow
16 tambourine producer, mature produce robin, mature code iron burp, mute cod iron burp are
4 relatives tradition, relive distant ratio, liver stand ratio tie, live sand riot tie art
8 vertebrate pheasant, beaver panther state, brave earth state pen, brave art east pen the
15 skylight houseplant, lightly haunts spoke, light haunt spoke sly, light hat poke sly sun
13 slithering parakeet, insight karate repel, sight area repel knit, his are repel knit tag
15 invention parachute, native chapter union, naive chart union pet, naive car noun pet hit
6 doorstep flashlight, torpedo slight flash, droop light flash set, drop hit flash set log
14 tenderloin cinnamon, dinner contain lemon, inner tonic lemon and, inner coin elm and not
6 sorcerer leprechaun, errors cheaper uncle, error caper uncle she, error car clue she pen
5 freestyle racetrack, freely cracker state, ferry crack state eel, ferry rack set eel act
4 songwriter snapshot, strong pastors whine, snort sport whine gas, snort opt when gas sir
4 microscope delivery, compose derive lyric, scope dire lyric move, scope rid cry move lie
14 threshold furniture, holder nurture shift, held return fish tour, held rent fish our rut
3 limousine detective, utensil deceit movie, inlet cited movie sue, let dice movie sue tin
5 tangerine spearmint, granite marine spent, agent miner spent air, agent men nest air rip
5 firewood landscaper, woofed parcels drain, food parcel darn wise, food acre darn sew lip
3 applesauce colander, capsule candle opera, clasp clean opera due, clap clan pore due sea
2 screenshot serenade, shorten sender cease, short sneer cease den, host sneer see den car
12 shimmering friendly, shimmer finely grind, miser file grind hymn, miser elf din hymn rig
5 dalmatian racehorse, martial ashore dance, alarm arose dance hit, alarm rose ace hit and
10 explorer stalactite, explore castle trait, expel scale trait rot, expel case art rot lit
6 scallions fruitcake, casino tearful slick, sonic fault slick are, coin flu slick are sat
2 horseback fledgling, shock felling badger, shock fling barge led, shock fin brag led gel
14 godparent beautiful, upgrade futile baton, argue flute baton dip, argue elf boat dip nut
3 toothpaste renovate, potato veteran those, troop eaten those vat, opt eaten hose vat rot
