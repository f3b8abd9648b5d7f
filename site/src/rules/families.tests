// The recognizer goes by spelling, so these words were sorted by ear, and by their real roots.
import ./sites { breaks, follows }

// Each of these has its pattern's letters, but not its sound or its sum.
table impostors(pattern: Pattern) -> Str {
  :doubling => "egged ebbed ebbing butted putted boycotted silhouetted pirouetted cunning lemming"
  :drop_e   => """
    biased bused busing debuted combating chagrined Wyoming fledgling foundling revved revving arced
    aliased biped middling stripling
    """
  :y_to_i   => """
    rabies pixies genies prairies collies aunties birdies budgies hoodies selfies rookies magpies
    neckties belies belied underlies veggies beanies sweeties eeriest eeriness cuties freebies
    newbies nighties onesies toasties retied
    """
  :ai_ay    => "quay Uruguay Paraguay chaplain chieftain dais Thailand Judaism renaissance haiku balalaika"
  :ee_ea    => """
    lineage linear realize realistic meander preamble reassure readjust reaffirm deactivate caveat
    permeate delineate pancreas hereafter whereas whereabouts acreage Seattle Korean Sean Caribbean
    genealogy miscreant nauseated matinee fiancee entree puree toupee melee Beethoven reenter
    reelect reenact preexisting preempt noticeably interchangeably azaleas corneas oleander readmit
    reanimate reagent seance Chilean Neanderthal
    """
  :oa_ow    => "coalition coagulate boas Croatia proactive retroactive disallow disallowed coalesce Noah"
  :oi_oy    => "stoic egoist oboist connoisseur chamois Illinois bourgeois Mesozoic jingoism"
  :ou_ow    => "uncouth ragout boudoir Plymouth subroutine crouton Gouda Portsmouth"
  :igh      => "bighead bighorn pigheaded"
  :silent   => "Thumbelina"
  :le       => "bleed Charles Sophocles"
  :tion     => "equation"
  else      => ""
}

// These do follow it, and many are only a letter or two from a word that doesn't.
table true_examples(pattern: Pattern) -> Str {
  :doubling => "putting begged webbed rebutted stunning"
  :drop_e   => "based abused debating combining kindling"
  :keep_e   => "lovely statement"
  :y_to_i   => "fairies puppies bellies policies cleanliness readied"
  :just_add => "egged ebbing boycotted cleaner"
  :ai_ay    => "daisy daisies maintain plain explain playful always essay"
  :ee_ea    => """
    zeal clean cleans cleaner cleanest heave heaving lead leader leave read reading reader real
    really reason reach breathe wreath sheath beneath creature mean please treat season
    coffee committee tree reel reef preen green degree cleaned leaning seal
    """
  :ie_ei    => "believe chief ceiling receipt pieces"
  :oa_ow    => "coal boast boat coax croak swallow shallow"
  :oi_oy    => "moist hoist noise poison cowboy"
  :ou_ow    => "mouth south scout without allow disallow county sprouting"
  :igh      => "high lightning thigh"
  :ck       => "chicken pocket"
  :tch      => "kitchen hatch"
  :dge      => "badger gadget"
  :silent   => "thumb thumbed thumbnail climber"
  :le       => "able tables circles uncles idle"
  :tion     => "nation vacation mention"
}

test "a word that only looks like a pattern isn't taken to follow it" {
  pattern = each(Pattern.all)
  expect impostors(pattern).words().list().filter(word => follows(word, pattern)) == []
}

test "ruling those out leaves the words that do follow it" {
  pattern = each(Pattern.all)
  expect true_examples(pattern).words().list().filter(word => not follows(word, pattern)) == []
}

test "every form of a word with a short ea is called an exception" {
  words = """
    jealous jealousy zealous zealously overzealous zealot cleanliness cleanse cleanser cleansing
    treasure treasury treasuring measurable measurement pleasurable pleasantly heaviness heavenly
    readiness readied readier steadily leaden leaven unleavened breaths breathy breathtaking
    breathlessly breadth healthier wealthiest stealthy threaten deafening sweater weapons
    """
  expect words.words().list().filter(word => not breaks(word, :ee_ea)) == []
}

// Where two words meet, their letters may look like a pattern.
const compounds = """
  pine+apple lime+ade orange+ade fire+arm fore+arm hide+away take+away give+away here+after where+as
  where+abouts line+up hide+out ant+eater land+owner home+owner ship+owner co+worker no+where
  two+fold some+how any+how tip+toe who+ever head+gear head+girl mud+guard wood+grain short+cut
  hot+cake oat+cake pot+hole night+club big+head big+horn pig+headed sweet+heart light+house
  sea+shell sea+weed tea+cup pea+nut rain+coat cow+boy snow+man life+boat crab+apple zoo+keeper
  """

test "a compound follows no pattern that neither of its words has" {
  var mistaken = List<Text>()
  for compound in compounds.words() {
    parts = compound.split('+').list()
    for word in [parts.join(""), "{parts.join("")}s"] {
      for family in families {
        pattern = family.pattern
        if follows(word, pattern) and not parts.any(part => follows(part, pattern)) {
          mistaken.push("{word}: {pattern.name}")
        }
      }
    }
  }

  expect mistaken == []
}
