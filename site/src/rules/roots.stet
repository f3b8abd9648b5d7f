// The roots that endings are known to be added to. Spelling alone can't tell "runner", which is a
// sum, from "dinner", which isn't.

// These take -ing and -ed. Most verbs whose spelling changes needn't be here, since the change
// gives the root away (see splitting.stet).
pub const verbs = word_set("""
  ache admire advise amuse argue arrange bathe bore breathe care challenge change choose
  close combine compare compete complete confuse continue create decide describe determine dine
  divide dye escape excite excuse exercise explode explore fire glue guide ignore imagine include
  invite measure paste prepare promise provide refuse rescue scare score share snore stare store
  suppose surprise taste type use waste abuse accuse
  add answer ask bang boil brush build burn buzz call camp catch chew clean climb cook count crash
  draw dream dress drink eat end fall feel fill find finish fish float follow grow help hunt jump
  kick kiss land laugh learn lift look meet melt miss need paint park pick plant point pull push
  rain read rest roll sail shout show sing sleep snow speak spell stand start talk teach tell thank
  think turn wait walk want wash watch wish work yell bring hang ring smell swing
  alias arc bias boycott butt ebb egg rev
  annoy buy carry copy cry delay destroy dry enjoy fly fry hurry marry obey pay play pray reply say
  spray spy stay study try worry
  box enter fix garden happen limit listen mix offer open order relax remember suffer visit wax
  whisper wonder cover deliver develop discover gallop bus chagrin combat debut
  control occur patrol prefer refer star stir
  """)

// These take -er, -est, -ly and -ness.
pub const adjectives = word_set("""
  angry bad big brave bright busy clean close cold complete crazy cute dark deep definite dim dirty
  dry early easy empty entire extreme fast fat fierce fine fit flat fortunate fresh friendly funny
  glad grand great happy hard heavy high hot huge hungry immediate kind large late lazy light lonely
  long loud lovely lucky mad merry neat nice noisy polite pretty quick quiet rare red ripe rude sad
  safe short shy silly sincere slim slow sly small soft strange strong sure sweet tall thin tidy
  tiny true ugly warm wet white wide wise
  """)

// Other sums, one by one.
pub const other_sums = word_set("""
  begin+er drum+er jog+er rob+er run+er shop+er slip+er swim+er win+er zip+er forgot+en hid+en
  rot+en fog+y fun+y fur+y mud+y nut+y skin+y spot+y sun+y
  bake+er dance+er dive+er drive+er hike+er ride+er skate+er write+er bone+y ease+y ice+y juice+y
  noise+y scare+y shine+y smoke+y spice+y taste+y adventure+ous fame+ous nerve+ous adore+able
  believe+able value+able change+able notice+able manage+able courage+ous outrage+ous
  care+ful grace+ful hope+ful peace+ful use+ful waste+ful awe+ful care+less home+less hope+less
  name+less taste+less use+less achieve+ment amaze+ment amuse+ment argue+ment excite+ment
  improve+ment move+ment pave+ment state+ment due+ly like+ly live+ly lone+ly love+ly nine+th
  nine+ty safe+ty whole+ly
  beauty+ful plenty+ful penny+less merry+ment fury+ous glory+ous mystery+ous vary+ous rely+able
  day+ly
  box+er buzz+er farm+er garden+er help+er hunt+er jump+er paint+er play+er sing+er teach+er
  cloud+y rain+y sleep+y wind+y enjoy+able enjoy+ment pay+ment help+ful joy+ful pain+ful play+ful
  thank+ful end+less
  """)

// These look like sums, but aren't the sums that they look like.
pub const lookalikes = word_set("""
  pudding inning during darling duckling dumpling sibling seedling sapling naked rugged ragged
  jagged wedding brownies calories cookies movies series species zombies goalies smoothies unties
  untied taxied skied dying viking priest cunning lemming fledgling foundling wyoming putted
  rabies pixies genies prairies collies aunties birdies budgies hoodies selfies rookies magpies
  neckties belies belied underlies veggies beanies sweeties eeriest eeriness cuties freebies newbies
  nighties onesies toasties retied biped middling stripling
  """)

fn word_set(text: Str) -> Set<Text> { Set.of(text.words().list().map(word => Text(word))) }
