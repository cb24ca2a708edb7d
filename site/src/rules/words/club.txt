abuse ached aches acids acorn acres acted acute adapt adopt adore agile aging agony aided aired
aisle alert alien align alley altar alter amaze amber amend ample amuse annoy arena arise armor
aroma arose array ashes asset atlas atoms attic audio audit await awoke axles babes bagel baggy
bails baits banjo barge basil basin basis bathe beefy beets bible biked biker binds bingo birch
bison bland blaze bleak bliss blobs blogs bluff blunt blurs blush boars boast bolts bonds bonus
booms boost booth booze bores bossy brace brags braid brats brawl breed brews bribe brink brisk
broil brook broth brows brute bucks buddy budge buggy bulbs bulge bulky bully bunks burps bushy
busts cache caddy cafes caged caked calms canal canoe cargo carol carve casts cater caved cease
cedar champ chant chaos chaps chewy chili chime chimp chirp choir choke chord chore chuck churn
cider cigar cited cites civic civil clamp clams clang clank clans clash clasp cling clink cloak
clogs clone clots clove cluck clump clung coals cobra cocoa coils colon colts comet comma condo
coped copes coral cores corks corny coves cramp crams crank crate crave craze creak creed crept
crest cribs croak crook crude cubed cubic cuffs cults cured curry curse cuter dandy darts dawns
dealt debit debts debut decay decor deeds demon demos dense dents depot depth devil dials diced
diets digit dimly dines disco discs disks docks dodge doggy dolly domes donor donut dorms doses
dough doves dozed dozes drape dread drone drool droop dryer duels duets dummy dunes dunks dusts
dwarf dwell eased easel eases eater edged edits eerie eject elder elect elite elves entry equip
erase erupt essay evade evils fable famed fangs fared fatal fates fatty faxed faxes feats ferns
ferry feuds fiber fiery filth firms fishy fizzy flair flaky flank flare flask flats flaws fleas
flees fleet flesh flick fling flint flirt flops floss fluff fluid fluke flung flush foals foams
foamy foils folly fonts forge forth forum fouls frail frank fraud freak freed frees fudge fuels
fumes funds funky fused fuses fussy gamer gangs gasps gauge gazed gazes geeks geese genes genie
genre germs giddy giver gland glare glaze gleam glide gloom glory gloss glues gnome goofy gorge
gowns grams grasp grate grays graze greed grids grief grime grind groan groom gross grove grubs
grunt guild guilt gulfs gulls gulps gummy gusts hacks hails halts hardy hares harps harsh haste
hasty hater hauls haunt haven hazel heaps heave hedge hefty heirs hence herbs hilly hinge hippo
hitch holly honks honor hoots hound hover howls hulls humid humor humps hunch hunks hurls husky
hyena hymns icing icons idiot idols imply index input irony itchy ivory jacks jeeps jerks jerky
jolts jumbo jumpy kayak kiwis kneel knelt knits knobs koala labor laced lacks lairs lance larks
laser latch leafy leaky leapt lease leash ledge legal lever limbs limps linen liner liter llama
lobby lodge lofts lofty logic logos longs looms lords lousy loyal lumpy lunar lungs lured lures
lurks madam madly maids mains manes mango manly manor maple mares marsh mated mazes meaty media
memos mends meows mercy merge merit meter midst milks milky mimic mined minty minus mists misty
mitts moans moats mocks modes moist molds moldy moles monks moody moral mossy motel moths motto
mound mourn mover mowed mower mules mummy munch mural murky mushy muted myths naive naked nanny
naval nears needy nerds nerdy nerve newly niece nines ninja noble norms notch noted nouns novel
nudge nutty nylon oasis oaths obeys occur oddly odors oiled olive omits onset opera opted orbit
organ otter ounce ovals owing ozone paced paces pacts panel panes panic paved paves pawns pecan
pecks peeks peeps peers perch perks perky pesky pests petal petty phase phony picky piers piggy
pinks pinky pints piped piper pivot pixel plaid plank plaza plead pleas plots plows pluck plump
plush poach poets poker polar polls poppy pores posed poser poses pouch prank prick prior probe
prone props prose prowl prune pucks puffs puffy pulse punks purrs pushy quack quake quart query
quest queue quota quote radar rafts raged rages raids raked rally ramps ranks rants rapid rarer
ratio raven raves razor react realm reaps rears rebel reeds reefs reels refer reign reins relay
relic renew repay reset rhino rhyme ridge rifle rigid rinks rinse riots ripen risen risky rival
roams rodeo rogue roomy roost roped rowdy rowed rugby ruins rumor rungs runny rural rusts safes
sages saint salon salsa salts satin sauna saver sawed scabs scalp scams scans scars scent scold
scope scorn scrap scrub seams seeks seeps seize setup sewed sewer shack shady shaft shaky shawl
shear sheer shins shone shove shred shrub shrug sided siege sighs silks silky sills siren sixes
sized skids skied skier skims skits slabs slack slain slang slant slash slate slave sleek sleet
slick slimy sling slits slobs sloth slots slugs slump slums slurp slush smack smear smirk smoky
snags snare snarl sneer sniff snips snobs snoop snort snout soaks soapy soars sober soggy soils
solar soles sores souls spade spank spans spied spies spiky spite spits spook spool spout spurs
squad squat squid stabs stags stake stale stalk stall stank stark stash stern stews stomp stony
stoop stork stout stray strut stubs studs stunk stuns stunt sucks suite surfs surge sushi swaps
swarm swats sways swell swift swirl swoop swore sworn swung syrup tacks tacky tacos tally tamed
tames tango tarts taxed taxes taxis teddy tempo tempt tense texts thaws theft thigh thorn thuds
thugs thump tidal tiers tiled tilts timid tints token tolls tombs toned tonic torch toxic trait
tramp trams tread treks trend tribe trims trios troll troop trots trout truce tubas tucks tulip
tumor tuned tusks tutor tweak tweet twigs twine twirl tying union unite unity untie urban urged
urges usage usher utter vague valid valve vapor vault vegan veils veins venom vents venue verbs
verse vibes vices vinyl viral virus visas vital vivid vocal volts vowed vowel wacky waded wades
wafer wager wages wails waltz wands wards warts wasps weary weave wedge weeps whack whine whips
whirl whisk wicks widen widow width wiper witty woken woody wordy woven wrath wreck yacht yanks
yarns yeast yelps yield yolks yucky zeros zooms
