// A crop is one grower's variety. It's what has a promise, a recent figure and certificates.
import unicode
import ../share/flowers { Flower }

// Two batches are of the same crop just when these are equal, however each name was typed. It's the
// key of an index, which can hold a Flower's name but not the Flower.
pub data Crop { grower_id: Text, flower_name: Text, plain_name: Text }

pub Crop is Ordered

// A flower's name is enough to keep its crops apart from another's.
claim every one: Flower {
  every other: Flower { (one.name == other.name) == (one == other) }
}

pub fn Crop.of(grower_id: Str, flower: Flower, typed_name: Str) -> Crop {
  claim every crop: Crop {
    crop.is_named(grower_id, flower, typed_name) == (crop == result)
  }

  Crop { grower_id, flower_name: flower.name, plain_name: plain_name(typed_name) }
}

// Names that look the same on the page mustn't get separate promises. A pasted one may have odd
// spaces or invisible characters in it, and a tablet curls an apostrophe.
fn plain_name(name: Str) -> Text {
  visible = unicode.split_where(name, unicode.is_default_ignorable).join("")
  spaced = unicode.words(visible).join(" ")
  unicode.name_key(spaced.replace("’", "'").replace("‘", "'"))
}

// ## What the claims mean

// crop.tests says which names match.
pub spec fn Crop.is_named(self, grower_id: Str, flower: Flower, typed_name: Str) -> Bool {
  @grower_id == grower_id
    and @flower_name == flower.name
    and is_spelling_of(typed_name, @plain_name)
}

spec fn is_spelling_of(typed_name: Str, plain: Str) -> Bool {
  opaque
  (plain_name(typed_name) returns _) and plain == plain_name(typed_name)
}
