abase abash abate abeam abets abler abuts abuzz acing acmes adder adieu adios adzes aegis aeons
aerie afire afore afoul agape agars agate agave agora agues ailed alack alder algal alkyl alums
ambit amens amide amigo amine amity amour amped anion anise ankhs anode antes apace aping apish
apnea apses aquas arced argon argot arras ascot aspic assay aster astir atoll auger aught augur
aunty aural auxin avast avers avows awash awing axial axing axons baaed babel bairn baize baldy
baled baler balky bandy banes barfs barmy baser bated bates batik bauds bawds bayed beaus beaut
bebop becks bedew beefs beery befog begat begot belay bendy bergs berms beryl besom besot betas
betel bezel biddy bided bidet biers biffs bight bijou bilge billy bitsy blahs blase blats blear
blest bling bloop blowy blued bobby bocce boded boffs bogie bolas bolds boles bolls bolus boney
bongs bonks bonny booby booed boors boozy borax borer boric boron boson bosun boule bower bozos
bract brads braes brans braze bream breve brier brigs bronc bruin bruit brung bulgy bundt bungs
burbs burgh burgs burka burls bursa busby bused busks busty butch butty buxom cabal cabby caber
cadge cadre cairn calks calla calve calyx campy caned canst cants capos carer caret carny carob
carpi caulk caver cavil cawed ceded cedes chads chary cheep chert chevy chile chine chino chits
choky chows churl cilia civet clade clave clews clime clomp clonk cloys codas codex codon coeds
cohos coifs coked combe comer comps coned coney conga conic conks conky coots copra copse corer
corgi corky corms corns coupe coven covey cowed coyer cozen crake crape craws creel croft croup
cruds cruet crump cubby cubit cuing culls cupid cuppa curer curia curie cutey dacha dados daffy
darer dater datum deary debar debug deeps deice deify deism deist demob dewed dhoti dhows dicer
dices dicta dilly dimer dinar dinks dinky dints diode dippy dirks dirts dishy ditsy ditzy divan
divvy doffs doges dogie dojos dolor doozy doper doter downs dowse doyen dozer drabs drams drays
drear drily droid dross drubs druid drupe dryad duals ducal ducat duchy ducky duffs dully dungs
duper durum dusks dutch dyads dyers dynes earls easts ebook eclat edema edger educe eider eking
eland elide emend emery emirs emote endue enema ennui enrol ergot ester estop etude evens evert
ewers expat expos eying facer faery faker fakir farad fasts fatwa fauns faves fayre fazed fecal
feces femme ferny fetas feted fetid fiats fibre fiche ficus fiefs filch filmy finis finks finny
firer firth fitly fiver fixer flabs flack flans fleer flied floes fluky flyby foist folky fores
fovea frier fritz frizz frump fugal fugue furls furze fusty futon fuzes gabby gaffs gages gaily
gamed gamey gamin gaols gaper gauss gauzy gayer gazer gelds gelid genii genus geode getup gibed
gibes gigue gilts gimme girds girly gists glace gloms glops gluey glugs gluon glute glyph gnarl
gnash gofer golem gonad gonna gonzo goops goopy gored gorse goths gotta gouts gouty grebe grift
grist groat grody grogs groks guano guffs gunks gunky gushy gussy gutty gyres gyros gyrus hafts
hakes halal haled hales hammy hanks hanky haply hared harts hasps haves hawed hazed hefts hells
hemps henna hertz hewed hewer hexed hicks hider highs hijab hinds hinny hippy hirer hived hoary
hocus hogan holey homed hooch hooey hooky hoper hoppy horsy hosed hosta huger hulas humph hurly
hydra hydro hying hymen iambs ichor idyll ileum iliac imago imams imbue inapt incus infix inked
inker inter inure ionic iotas ivied jabot jammy japed japes jawed jello jells jenny jibed jihad
jimmy jingo jived joeys johns joule jowly jukes julep junks junky junta kabob kales kanji kaput
karst karts kazoo keens kelps kendo kerbs kerns ketch kiddy kilos kinda kited kiths klutz knaps
knell knurl kraal krona krone kudzu lacer laded lades laird laity laker lamas lamed lamer lanai
larch lards lardy largo lased laths laved laver laves laxer laxly layup lazed leary lemma letup
lexis lidos liege lifer liger liker limed limey limns limos lints lippy liras litre loams loamy
lobed lochs lodes loess logon lolly loped loupe lowed luaus lubed lubes lucre luffs luges lumen
lycra lysis maced mages malty mamba maned manna manse manta marls maser massy mater matey matzo
maven maxed mayst meany mecca merle meson meted metes metre mewed mewls micas miens miffs miked
milch mimer minim minis minke miter mitre modal modus moils molls molly momma monad monos moony
moots moper mopey moray morel morns mosey motes motet moult mucin mufti mulct mumps murks muser
musks muter muzzy nabob nacre naiad namer nanas nappy narcs narks natch naves neaps neath nervy
newel nexus ninny niter nitro nitty nixed nixes nobby nodal noddy noels nohow nonce noons novas
nubby nudes nulls numbs oaken oakum oared oaten oater obits ocher ochre octal odium offed ogees
ogled ogler oiler okapi okras oleos ombre oomph orals orate oriel orris osier outgo outre ouzos
ovate overs ovine ovoid ovule owlet oxbow pacas paean paled palls pally palmy paned panty papaw
pappy parch parer parky passe paten pater pates paver pawed peaky peats peaty peens pekoe penne
peons perms perps petit pewee phage phial phlox picas piked piker piney pinup pipet pipit piste
pitas piths piton plash plats platy plebe plebs plink plonk pocks poesy pokey poled polos pomps
pones pongs poops poppa popup porky posit potto prate prats prexy pricy prier prigs prima primo
prise profs prole prosy psych pubic puked pules punky pupae pupal purty putts pylon pyros quaff
quant quasi queer quern quids quiff quint quire quirt quoin quoit quoth radix radon ragas rager
raggy raker rands randy rater raver rawer rawly rearm rebar rebid rebus recce recon recto recut
redly redux reeve refix reify rejig relet relit remap repot reran resat resew resit retag retie
rewed rheas rheum rials riced ricer rices ricks rills rimed rimes ritzy rived riven rives roans
roils roman rondo roods roper ropey rosin rotas rotes roust rowan rowel rubes ruble rucks ruffs
ruing runic runty rusks rutty sabra sabre sager saggy sagos sahib sarge satay sates satyr sayer
scape scarp scats scaup schwa scion scows scree scrim scrip scrod scrum scuds scull scums scurf
seamy sebum sedge segue senna sepal serge serif servo setae setts sexed sexes shads shahs shalt
sherd shews shier shill shiva shivs shoed shyer sidle silts silty sines sisal sitar sizer skeet
skein skiff skink skint skirl skive skuas slags slake slaty slier sloes slubs slues slyer smogs
smote smuts snafu snaky snark snits snogs snood snook snoot snots soled solon solos sonny sooth
soppy sorer sorta sough souks souse sower spacy spake spall spays spiff spivs splay spoor sprat
sprit sprog sprue spume squab squib stagy stats stele stent stets stile stipe stoat stoma stoup
stows strop sudsy suets sumac sumps sunup supra sutra swage swags swain swale swami sward swart
swash swots sylph synch syncs synod synth tabor tabus taiga talcs tamps tansy tapas tapir tared
tares tarns taros tarty taser tater tatty taupe taxon teaks teats techs techy telex telly temps
tench tepee terns terra terry tetra thane theta thine thrum thunk tided tikes tilde tiler tills
tilth tined tings tipis tippy tizzy toady toddy toffs tokes tongs tonne toons toper topes toque
torte torts torus treed tress trews treys trice trier trigs trike trill troth trues tryst tsars
tubal tubed tulle tunny tuple turfy tutti twain tween twerp twixt tyres tyros ulnar ulnas umber
umbra unarm unary unbar unbox uncap unfed unfix unhip unman unpeg unpin unsay unset upend upped
urger urine usury uteri uvula vacua vagal vagus vaned vaped vapes vapid vasts vaunt veals veeps
veiny velds veldt venal verso vetch vexes viand viler vireo vises vitae vivas voila voile voles
wacko wader wadis wahoo waked waker wales wally wanly wanna warty washy waspy waxen waxer weald
weals weeny wefts weirs welch welly welsh wench wends wests wetly whams whelk whelm whelp whets
whigs whist whits whizz whomp whops whorl whoso whups wight wikis wiled wined winos wised withe
woads wodge wolds wolfs wonks wonts wooer worts wrack writs wryer xenon xerox xylem yacks yahoo
yappy yawed yawls yawps yenta yetis yipes yogic yogis yucca yucks yules yuppy yurts zeals zebus
zetas zincs zines zingy zloty zonal zonks
