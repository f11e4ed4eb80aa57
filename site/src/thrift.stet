// Makes her yarn last, by recoloring one band at a time.
part of design

pub fn Design.make_yarn_last(edit self) {
  claim every letter: Letter {
    short_of(letter, @usages(), @basket) <= short_of(letter, (old self).usages(), @basket)
  }

  claim keeps_landscape(@bands, old @bands)
  claim every at, band in old @bands {
    @bands[at] == band or may_recolor(band, @bands[at].look.yarns, (old self).usages(), @basket)
  }

  // It only stops when no such change to one band would help.
  claim cannot_be_helped(@bands, @usages(), @basket)

  var usages = @usages()
  spec first = usages
  while best_saving(@bands, usages, @basket) is some(saving) {
    invariant keeps_landscape(@bands, old @bands)
    invariant usages.size == @bands.size
      and every at, band in @bands { usages[at] == Usage { ..first[at], yarns: band.look.yarns } }

    invariant every letter: Letter {
      short_of(letter, usages, @basket) <= short_of(letter, first, @basket)
    }

    usages[saving.at].yarns = saving.yarns
    @bands[saving.at].look.yarns = saving.yarns
  }

  // Knitting the new design afresh would give the figures that were kept up here.
  proof if @usages() returns _ {
    prove every at in 0..@bands.size {
      identical(knit_bands(self)[at].fabric, knit_bands(old self)[at].fabric)
    }

    prove every at in 0..@bands.size { @usages()[at] == usages[at] }
    prove identical(@usages(), usages)
  }
}

fn Design.usages(self) -> List<Usage> { usages_of(knit_bands(self), @gauge()) }

spec fn short_of(letter: Letter, usages: [Usage], basket: Basket) -> Int {
  amount = amount_of(basket, letter) else return 0
  max(meters_needed(usages, letter) - amount, 0)
}

// The band is unlocked and uses a short yarn, and these two can be told apart.
spec fn may_recolor(band: Band, yarns: Pair, usages: [Usage], basket: Basket) -> Bool {
  not band.is_locked
    and (short_of(band.look.yarns.motif, usages, basket) > 0
      or short_of(band.look.yarns.background, usages, basket) > 0)
    and yarns.is_in(basket)
    and yarns.contrast(basket) >= clear_contrast
}

// Giving this band these yarns would cut a shortfall, and add to none.
spec fn helps(at: Int, yarns: Pair, usages: [Usage], basket: Basket) -> Bool {
  changed = usages.with_item_at(at, Usage { ..usages[at], yarns })
  (every letter: Letter {
    short_of(letter, changed, basket) <= short_of(letter, usages, basket)
  })
    and any letter: Letter {
      short_of(letter, changed, basket) < short_of(letter, usages, basket)
    }
}

spec fn cannot_be_helped(bands: [Band], usages: [Usage], basket: Basket) -> Bool {
  every at, band in bands {
    every yarns: Pair {
      not (may_recolor(band, yarns, usages, basket) and helps(at, yarns, usages, basket))
    }
  }
}

spec fn is_sound(saving: Saving, bands: [Band], usages: [Usage], basket: Basket) -> Bool {
  0 <= saving.at < bands.size
    and may_recolor(bands[saving.at], saving.yarns, usages, basket)
    and helps(saving.at, saving.yarns, usages, basket)
}

// Giving the band at this position these yarns takes `meters` off her shortfalls.
data Saving { at: Int, yarns: Pair, meters: Int }

// The largest saving comes first, so that few bands change. Among equals, a band keeps one of its
// yarns if it can, and takes the pair that suits it best.
fn best_saving(bands: [Band], usages: [Usage], basket: Basket) -> Saving? {
  proved require usages.size == bands.size
  claim if result is some(saving) { is_sound(saving, bands, usages, basket) }
  claim if result is none { cannot_be_helped(bands, usages, basket) }

  found = savings(bands, usages, basket)
  most = try found.map(saving => saving.meters).max()
  pairs = bands.map(band => band.look.yarns)
  found.filter(saving => saving.meters == most).min_by(saving => {
    (at, yarns) = (saving.at, saving.yarns)
    keeps_one = yarns.motif == pairs[at].motif or yarns.background == pairs[at].background
    (
      not keeps_one,
      coloring.awkwardness(bands[at].look.motif, yarns, basket, pairs[..at], pairs.get(at + 1)),
    )
  })
}

fn savings(bands: [Band], usages: [Usage], basket: Basket) -> List<Saving> {
  proved require usages.size == bands.size
  claim every saving in result { is_sound(saving, bands, usages, basket) }
  claim if result.is_empty() { cannot_be_helped(bands, usages, basket) }

  stocks = Letter.all.map(letter => stock_of(letter, usages, basket))
  clear_pairs = coloring.pairs_in(basket).filter(pair => pair.contrast(basket) >= clear_contrast)
  var found = List<Saving>()
  for at, band in bands {
    invariant every saving in found { is_sound(saving, bands, usages, basket) }
    invariant if found.is_empty() { cannot_be_helped(bands[..at], usages, basket) }

    (motif, background) =
      (stocks[Int(band.look.yarns.motif)], stocks[Int(band.look.yarns.background)])
    if band.is_locked or motif.short + background.short == 0 { continue }
    for tried, yarns in clear_pairs {
      invariant every saving in found { is_sound(saving, bands, usages, basket) }
      invariant if found.is_empty() {
        cannot_be_helped(bands[..at], usages, basket)
          and every pair in clear_pairs[..tried] { not helps(at, pair, usages, basket) }
      }

      meters = meters_saved(at, yarns, usages, stocks, basket)
      if meters > 0 { found.push(Saving { at, yarns, meters }) }
    }
  }

  found
}

// How one yarn stands, before a change.
data Stock { needed_mm: Int, short: Int }

spec fn is_stock_of(stock: Stock, letter: Letter, usages: [Usage], basket: Basket) -> Bool {
  stock.needed_mm == total_mm(usages, letter) and stock.short == short_of(letter, usages, basket)
}

fn stock_of(letter: Letter, usages: [Usage], basket: Basket) -> Stock {
  claim is_stock_of(result, letter, usages, basket)

  needed_mm = usages.sum(usage => usage.share_of(letter).mm)
  Stock { needed_mm, short: shortfall(with_spare(needed_mm), amount_of(basket, letter)) }
}

// `stocks` has one for each letter. A change that would leave her shorter of any saves nothing.
fn meters_saved(at: Int, yarns: Pair, usages: [Usage], stocks: [Stock], basket: Basket) -> Int {
  proved require 0 <= at < usages.size and stocks.size == Letter.all.size
  proved require every letter: Letter { is_stock_of(stocks[Int(letter)], letter, usages, basket) }
  claim (result > 0) == helps(at, yarns, usages, basket)

  recolored = Usage { ..usages[at], yarns }
  spec changed = usages.with_item_at(at, recolored)
  var saved = 0
  for done, letter in Letter.all {
    invariant every other: Letter {
      Int(other) >= done or short_of(other, changed, basket) <= short_of(other, usages, basket)
    }

    invariant saved >= 0
      and (saved > 0) == any other: Letter {
        Int(other) < done and short_of(other, changed, basket) < short_of(other, usages, basket)
      }

    stock = stocks[Int(letter)]
    needed_mm = stock.needed_mm + recolored.share_of(letter).mm - usages[at].share_of(letter).mm
    short = shortfall(with_spare(needed_mm), amount_of(basket, letter))
    prove short == short_of(letter, changed, basket)
    if short > stock.short { return 0 }
    saved += stock.short - short
  }

  saved
}
