about above actor added admit adult after again agent agree ahead aimed alarm album alike alive
allow alone along aloud among angel anger angle angry ankle apart apple apply apron areas argue
armed arrow aside asked aunts avoid awake award aware awful backs bacon badge badly baked baker
bakes balls bands bangs banks barks barns based bases basic batch baths beach beads beaks beams
beans beard bears beast beats beeps beers began begin begun being bells belly below belts bench
bends berry bikes bills birds birth bites black blade blame blank blast bleed blend bless blind
blink block blond blood bloom blown blows blues board boats boils bombs bones books boots bored
bound bowls boxed boxer boxes brain brake brand brass brave bread break brick bride brief bring
broad broke broom brown brush build built bulls bumps bumpy bunch bunny burns burnt burst buses
buyer cabin cable cages cakes calls camel camps candy canes capes cards cared cares carry carts
cases catch cause caves cells cents chain chair chalk charm chart chase chats cheap cheat check
cheek cheer chefs chess chest chews chick chief child chill china chins chips chops chose chunk
claim claps class claws clean clear clerk click cliff climb clips clock close cloth cloud clown
clubs clues coach coast coats codes coins colds color combs comes comic cones cooks cools cords
costs couch cough could count court cover crabs crack craft crane crash crawl crazy cream creek
creep crews cried cries crime crisp crops cross crowd crown crows cruel crumb crush crust cubes
cures curls curly curve cycle daddy daily dairy daisy dance dared dares dated dates deals death
decks delay desks diary dimes dined diner dirty ditch dived diver dives dizzy doing dolls doors
doubt dozen draft drags drain drama drank drawn draws dream dress dried dries drift drill drink
drips drive drops drove drown drugs drums drunk ducks dumps dusty dying eager eagle early earns
earth eaten edges eight elbow email empty ended enemy enjoy enter equal error event every exact
exams exist exits extra faced faces facts faded fades fails faint fairs fairy faith faked fakes
falls false fancy farms fault favor fears feast feeds feels fence fetch fever fewer field fifth
fifty fight filed files fills films final finds fined finer fines fired fires first fists fives
fixed fixes flags flake flame flaps flash flies flips float flock flood floor flour flown flows
flute focus foggy folds folks foods fools force forks forms forts forty found fours foxes frame
fresh fried fries frogs front frost frown froze fruit fully funny furry fuzzy gains games gates
gears ghost giant gifts girls given gives glass globe glove glows glued goals goats going goods
goose grabs grace grade grain grand grant grape graph grass grave gravy great green greet grill
grins grips group growl grown grows guard guess guest guide habit hairs hairy halls hands handy
hangs happy harms hatch hated hates hawks heads heals heard hears heart heats heavy heels hello
helps herds hides hiked hiker hikes hills hints hired hires hives hobby holds holes homes honey
hoods hooks hoops hoped hopes horns horse hoses hosts hotel hours house human hunts hurry hurts
ideal ideas image inner irons issue items jails jeans jelly jewel joins joint joked joker jokes
jolly judge juice juicy jumps keeps kicks kills kinds kings kites kitty knees knife knock knots
known knows label laces lakes lambs lamps lands lanes large lasts later laugh lawns layer leads
leaks leans leaps learn least leave lemon lends level licks lifts light liked likes limes limit
lined lines links lions lists lived liver lives loads loans local locks looks loops loose loser
loses loved lover loves lower lucky lumps lunch lying magic mails major maker makes males malls
march marks marry masks match mates maybe mayor meals means meant meats medal meets melon melts
menus merry messy metal might miles mills minds miner mines minor mints mixed mixer mixes model
mommy money month moods moons moose motor mount mouse mouth moved moves movie muddy music nails
named names nasty necks needs nests never newer nicer night ninth noise noisy north noses notes
nurse ocean offer often older onion opens order other ought outer ovens owned owner packs pages
pails pains paint pairs palms panda pants paper parks parts party pasta paste patch paths pause
peace peach peaks pearl pears pedal peels penny phone photo piano picks piece piled piles pills
pilot pinch pines pipes pitch pizza place plain plane plans plant plate plays plugs plums poems
point poked pokes poles ponds pools porch ports posts pound pours power prays press price pride
prime print prize proof proud prove pulls pumps punch pupil puppy purse queen quick quiet quilt
quite raced racer races racks radio rails rains rainy raise rakes ranch range rated rates reach
reads ready relax rents reply rests rider rides right rings rises risks river roads roars roast
robes robin robot rocks rocky roles rolls roofs rooms roots ropes roses rough round route royal
ruled ruler rules rusty sacks sadly safer sails salad sales salty sands sandy sauce saved saves
scale scare scarf scary scene scoop score scout screw seals seats seeds seems sells sends sense
serve seven shade shake shall shame shape share shark sharp shave sheds sheep sheet shelf shell
shift shine shiny ships shirt shock shoes shook shoot shops shore short shots shout shown shows
shuts sides sight signs silly since sings sinks sites sixth sixty sizes skate skies skill skins
skips skirt skull skunk slams slaps sleds sleep slept slice slide slime slips slope slows small
smart smash smell smile smoke snack snail snake snaps sneak snore snows snowy soaps socks sodas
sofas solid solve songs sorry sorts sound soups south space spare spark speak spear speed spell
spend spent spice spicy spike spill spine spins split spoil spoke spoon sport spots spray stack
staff stage stain stair stamp stand stare stars start state stays steak steal steam steel steep
steer stems steps stick stiff still sting stink stirs stock stole stone stood stool stops store
storm story stove strap straw strip stuck study stuff stump stung style sugar suits sunny super
swamp swans swear sweat sweep sweet swept swims swing sword table tails taken takes tales talks
tanks taped tapes tasks taste tasty teach teams tears tease teens teeth tells tenth tents terms
tests thank their theme there these thick thief thing think third those three threw throw thumb
ticks tides tiger tight tiles timed timer times tired tires title toads toast today tones tools
tooth topic total touch tough tours towel tower towns trace track trade trail train traps trash
trays treat trees trial trick tried tries trips truck truly trunk trust truth tubes tummy tunes
turns twice twins twist typed types uncle under units until upper upset users using usual value
vases vests video views vines visit voice voted voter votes wagon waist waits wakes walks walls
wants warms warns waste watch water waved waves wears weeds weeks weigh weird wells whale wheat
wheel where which while white whole whose wider winds windy wines wings winks wiped wipes wired
wires wiser witch wives woman women woods words works world worms worry worse worst worth would
wound wraps wrist write wrong wrote yards yawns years yells young yours youth yummy zebra zones
