// The basket of yarn.
import colors { Color }
import json { Json }
import palette

// A yarn keeps its letter for as long as it's in the basket, and the bands know it by that.
pub type Letter = a | b | c | d | e | f | g | h
pub Letter is Json

pub const least_amount = 0
pub const most_amount = 9999

pub type Amount = Int where least_amount <= it <= most_amount, "Give from 0 to 9,999 meters."

// `amount` is the meters that she has. If she gives none, she'll buy it all.
pub data Yarn { name: Text, color: Color, amount: Amount? = none }
pub Yarn is Json

pub type Basket = Map<Letter, Yarn>

// The only two yarns that a band may use.
pub data Pair { motif: Letter, background: Letter } where motif != background
pub Pair is Json

pub fn Letter.capital(self) -> Text { @name.upper_ascii() }

pub fn Pair.has(self, letter: Letter) -> Bool { letter == @motif or letter == @background }

// Choosing the yarn that the other part has makes the two change places.
pub fn Pair.with_motif(self, letter: Letter) -> Pair {
  claim result.motif == letter and @has(result.background) and result.has(@background)

  Pair { motif: letter, background: if letter == @background { @motif } else { @background } }
}

pub fn Pair.with_background(self, letter: Letter) -> Pair {
  claim result.background == letter and @has(result.motif) and result.has(@motif)

  Pair { motif: if letter == @motif { @background } else { @motif }, background: letter }
}

pub fn Pair.is_in(self, basket: Basket) -> Bool { basket.has(@motif) and basket.has(@background) }

pub fn letters_in(basket: Basket) -> List<Letter> {
  Letter.all.filter(letter => basket.has(letter))
}

pub fn amount_of(basket: Basket, letter: Letter) -> Amount? { (try basket.get(letter)).amount }

// From 1, for yarns that are equally light, to 21 for black and white.
pub fn Pair.contrast(self, basket: Basket) -> F64 {
  palette.contrast(basket[@motif].color, basket[@background].color)
}

pub table Colorway | label: Str {
  dale             | "Dale"
  nordic           | "Nordic"
  heather          | "Heather"
  harvest          | "Harvest"
  undyed           | "Undyed"
  folk             | "Folk"
}

pub fn Colorway.basket(self) -> Basket {
  var basket = Basket()
  for index, held in @yarns() { basket[Letter.all[index]] = held }

  basket
}

fn Colorway.yarns(self) -> List<Yarn> {
  match self {
    :dale => [
      yarn("Fleece", "#f5eedc"), yarn("Midnight", "#1f3550"), yarn("Pine", "#2d5c46"),
      yarn("Sky", "#a9cbd6"), yarn("Gorse", "#e3b448"), yarn("Rowan", "#a8402f"),
    ]
    :nordic => [
      yarn("Snow", "#f7f6f1"), yarn("Navy", "#1b2a49"), yarn("Fjord", "#35698c"),
      yarn("Ice", "#c3dbe6"), yarn("Lingonberry", "#b3262d"),
    ]
    :heather => [
      yarn("Mist", "#efe9ea"), yarn("Damson", "#43284a"), yarn("Moss", "#56633a"),
      yarn("Ling", "#cba6cb"), yarn("Lichen", "#c6cc96"), yarn("Foxglove", "#9c3f6c"),
    ]
    :harvest => [
      yarn("Oat", "#f2e3c2"), yarn("Peat", "#3d2a22"), yarn("Teal", "#235c60"),
      yarn("Apricot", "#eeae7c"), yarn("Barley", "#d9ae3e"), yarn("Bracken", "#a4471f"),
    ]
    :undyed => [
      yarn("White", "#f3eee2"), yarn("Black", "#2e2826"), yarn("Moorit", "#75523a"),
      yarn("Silver", "#c2bfb9"), yarn("Fawn", "#d3b994"),
    ]
    :folk => [yarn("Cream", "#f7f0e1"), yarn("Madder", "#a82128")]
  }
}

// A yarn that isn't in the basket yet, for someone who asks for one more.
pub fn spare(basket: Basket) -> Yarn {
  spares = [yarn("Plum", "#68345c"), yarn("Sage", "#b3c596")] + Colorway.dale.yarns().reversed()
  spares.first_where(offer => not basket.any((_, held) => held.color == offer.color))
    else panic("there are as many spares as letters")
}

fn yarn(name: Str, code: Str) -> Yarn { Yarn { name, color: hex(code) } }

pub fn hex(code: Str) -> Color {
  colors.parse(code) else panic("a color in the source is misspelled")
}
