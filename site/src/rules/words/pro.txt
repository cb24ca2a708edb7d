aback abbey abbot abhor abide abode abort abyss acrid adage adept admin adobe adorn affix afoot
aglow aides algae alias alibi allay allot alloy aloes aloft aloha aloof alpha altos amass amble
amino amiss amply angst anime annex annul antic antsy anvil aorta aphid aptly arbor ardor arias
arson artsy ashen askew aspen atone attar auras avail avert avian axiom azure bales balks balms
balmy balsa banal barbs bards bared barer bares baron basal basks baste baton batty bawdy bawls
bayou beady beech befit beget beige belch belie belle beret berth beset bests bevel bicep bides
bigot bilks binge biome biped biter bitty blabs blare bleat bleep blimp blips blitz bloat blocs
bloke blots bluer blurb blurt bodes bogey boggy bogus boned bongo boons booty borne bosom botch
bough bouts bowed bowel brash bravo brawn brays briar brims brine briny brood brunt buffs bugle
bulks bunts buoys burly burro burrs butte butts bylaw bytes byway cacao cacti cadet cagey cameo
canny canon caped caper carat carbs carps cased casks caste catty cello chafe chaff chard chars
chasm chide chive chock chomp chugs chump chums chute cinch circa clack clays cleat clefs cleft
clods clout clued clunk cocky coded coder cokes colas colic comas combo comfy conch cooed coops
cored corps coups covet cower cowls coyly crags crass credo creme crepe cress crick crier crimp
crock crone crony croon crypt cumin curbs curds curio curvy cushy cusps cutie cyber cynic cysts
czars dales dally dames damns damps darns daubs daunt dazed dazes deans decaf decal decoy decry
deems defer deign deity delis dells delta delve demur denim derby deter detox deuce dicey dikes
dills dingo dings dingy dirge ditto ditty divas divot dodgy dodos doers dogma doled doles dolts
domed dooms doped dopes dopey dorks dorky dosed doted dotes dotty douse dowdy dowel downy dowry
drake drawl dregs drier droll dryly ducts dudes dukes dulls dumpy dunce duped dupes dusky duvet
dweeb dwelt eared eaves ebbed ebony edict edify egged egret elate elegy elfin elope elude embed
ember emcee emits emoji enact endow ensue envoy epics epoch epoxy erect erode erred ether ethic
ethos euros evict evoke exalt excel exert exile expel extol exude exult facet farce fares fated
fauna fawns fazes feign feint fella fells felon felts femur fends feral fetal fetus fiend fifes
filer filet filly finch fjord flail fleck flier flits flogs flora flout flubs flues flume flunk
flyer focal folio foray fords forgo forte fount fowls foyer frats frays freer frets friar frill
frisk frock frond froth fryer fumed fungi funks furor gable gaffe gaits galas gales galls gamma
gamut gaped gapes garbs gases gassy gated gator gaudy gaunt gauze gavel gawks gawky gecko geeky
gents ghoul gilds gills girth gizmo glade glean glens glint glitz gloat globs gluts gnats gnaws
goads godly golds golfs golly goner gongs goody gooey goofs goons gores gouge gourd grads graft
grail grimy gripe grits groin grope grout gruel gruff grump guava guile guise gulch gully gumbo
guppy gurus gusto gusty gutsy haiku halos halve harem harks harpy harry havoc hazes heady heath
heeds heist helix helms heron hexes hilts hoard hobos hocks hoist hokey holed homer homey honed
hones hoofs horde hotly hovel howdy hubby huffy hulks humus hunky husks hutch hyped hyper hypes
icier icily idiom idled idler idles igloo impel inane inbox incur indie inept inert infer ingot
inlay inlet inset intro irate irked isles islet jaded jades jambs jaunt jazzy jeers jests jetty
jibes jiffy jilts jives jocks joist joust jowls juror kappa karat karma kebab keels keyed khaki
kiddo kilns kilts kinks kinky kiosk knack knave knead kneed knoll kooks kooky krill kudos laden
ladle lager lames lanky lapel lapse larva lasso latex lathe latte lauds lazes leach leafs leant
leech leeks leers leery lefts lefty leggy legit lemur leper levee liars libel liens liken lilac
lilts limbo lingo lipid lisps lithe liven livid loafs loath lobes locus login loins lolls loner
loons loony loopy loots lopes lorry lotto lotus louse louts lowly lucid lucks lulls lunge lupus
lurch lurid lusts lusty lutes lymph lyres lyric macaw maces macho macro mafia magma maims maize
malts mamas mambo mamma manga mange mangy mania manic marts mason masts maths matte mauls mauve
maxes maxim meads mealy medic melds melee memes mesas metro micro midge mikes mimed mimes mince
minks mired mires mirth miser mites mocha modem mogul molar molts mooch moors moped mopes moron
morph motif mousy mucks mucky mucus muffs muggy mulch mulls mused muses musky musts musty mutes
mutts myrrh nacho nadir napes nasal natal natty navel neons newsy newts niche nicks nifty nippy
nobly nodes nomad nooks noose nosed nosey nuked nukes nymph obese oboes octet odder offal ogles
ogres oinks okays olden oldie omega omens oozed oozes opals opine opium optic orcas ousts outdo
outed ovary overt oxide pacer paddy padre pagan paged pager paler pales palsy pangs pansy papal
papas pared pares parka parry parse pasts pasty patio patsy patty payee payer peals peeve pelts
penal pence peony peppy peril pesos pesto piety pikes pilaf pined pings pinto pious pique pithy
pixie plait pleat plied plies plods plops ploys plumb plume plunk poise polio polka polyp pooch
popes pored posse potty pouts pouty prams prawn preen preps preys pried pries primp prism privy
prods promo proms prong prows proxy prude psalm pudgy pukes pulps pulpy pumas punts puree purer
purge putty pyres quads quail qualm quark quash quays quell quill quips quirk quits rabbi rabid
radii rajah ramen rangy rasps raspy ratty raved ravel rayon razed razes reams rebut recap recur
redid reedy reeks refit regal rehab remit remix renal rends repel rerun resin retch retro retry
reuse revel revue riffs rifts rigor riled riles rinds riper rites rivet roach robed roger romps
rooks rotor rouge rouse routs roved rover roves rower ruddy ruder rumba rummy rumps runes runts
rupee ruses saber sable sagas sakes sally salve salvo samba saner sappy saris sassy sated saucy
saute savor savvy scald scaly scamp scant scoff scone scoot scour scowl scram scuba scuff sears
sects sedan seedy seers sepia serfs serum sever shale shams shank shard sheaf sheen sheik shied
shies shims shire shirk shoal shoos shorn showy shrew shuck shuns shunt shush shyly sieve sifts
sigma silos sinew singe sinus sired sires sited skews skimp skulk slats slaws slays slews slims
slink slogs sloop slops slosh slung slunk slurs slyly smelt smite smith smock snide snipe snubs
snuck snuff sonar sonic sooty soupy sours sowed spams spars spasm spate spats spawn speck specs
spelt sperm spews spiel spilt spiny spire splat spoof spore spree sprig spuds spunk spurn spurt
staid stave stead steed stein stilt stint stoic stoke strep strew strum suave suede suing sulks
sulky sully surer surly swabs swank swath swigs swill swine swipe swish swoon tabby taboo tacit
taffy taint taker talon tamer tangs tangy taper tardy tarot tarps tarry taunt tawny teals teary
teems teeny tends tenet tenor tepid terse testy thins thong throb thyme tiara tibia tiffs tines
tinge tinny tipsy titan tithe togas toils tomes tonal toner toots topaz torso toted totem totes
touts towed toxin toyed tract trawl triad tripe trite trope trove truer trump truss tubby tuber
tufts tunas tuner tunic turbo turfs tutus twang tweed twill twits tykes typos udder ulcer ultra
uncut undid undue unfit unify unlit unmet unwed unzip usurp vales valet valor vamps vanes veers
vends verge verve vexed vials vicar vigil vigor villa viola viper visor vista vixen vodka vogue
voids vomit vouch vying wafts waged waifs waive waken waned wanes wares warps watts waver waxed
waxes weans weedy weepy welds welts wharf whiff whims whiny whirs whoop wield wilds wiles wills
wilts wimps wimpy wince winch wisps wispy wombs wonky wooed woofs wools wooly woozy wormy wowed
wreak wrens wrest wring wrung wryly yearn yikes yodel yoked yokel yokes yowls zests zesty zilch
zings zippy zoned
