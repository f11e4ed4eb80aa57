// Makes her yarn last, by recoloring one band at a time.
part of design

pub fn Design.make_yarn_last(edit self) {
  claim every letter: Letter {
    short_of(letter, @usages(), @basket) <= short_of(letter, (old self).usages(), @basket)
  }

  claim keeps_landscape(@bands, old @bands)
  claim every at, band in old @bands {
    @bands[at] == band or may_recolor(band, @bands[at].look.yarns, (old self).usages(), @basket)
  }

  // It only stops when no such change to one band would help.
  claim every at, band in @bands {
    every yarns: Pair {
      not (may_recolor(band, yarns, @usages(), @basket) and helps(at, yarns, @usages(), @basket))
    }
  }

  var usages = @usages()
  while best_saving(@bands, usages, @basket) is some(saving) {
    usages[saving.at].yarns = saving.yarns
    @bands[saving.at].look.yarns = saving.yarns
  }
}

fn Design.usages(self) -> List<Usage> { usages_of(knit_bands(self), @gauge()) }

spec fn short_of(letter: Letter, usages: [Usage], basket: Basket) -> Int {
  amount = amount_of(basket, letter) else return 0
  max(meters_needed(usages, letter) - amount, 0)
}

// The band is unlocked and uses a short yarn, and these two can be told apart.
spec fn may_recolor(band: Band, yarns: Pair, usages: [Usage], basket: Basket) -> Bool {
  not band.is_locked
    and (short_of(band.look.yarns.motif, usages, basket) > 0
      or short_of(band.look.yarns.background, usages, basket) > 0)
    and yarns.is_in(basket)
    and yarns.contrast(basket) >= clear_contrast
}

// Giving this band these yarns would cut a shortfall, and add to none.
spec fn helps(at: Int, yarns: Pair, usages: [Usage], basket: Basket) -> Bool {
  changed = usages.with_item_at(at, Usage { ..usages[at], yarns })
  (every letter: Letter {
    short_of(letter, changed, basket) <= short_of(letter, usages, basket)
  })
    and any letter: Letter {
      short_of(letter, changed, basket) < short_of(letter, usages, basket)
    }
}

// Giving the band at this position these yarns takes `meters` off her shortfalls.
data Saving { at: Int, yarns: Pair, meters: Int }

// The largest saving comes first, so that few bands change. Among equals, a band keeps one of its
// yarns if it can, and takes the pair that suits it best.
fn best_saving(bands: [Band], usages: [Usage], basket: Basket) -> Saving? {
  found = savings(bands, usages, basket)
  most = try found.map(saving => saving.meters).max()
  pairs = bands.map(band => band.look.yarns)
  found.filter(saving => saving.meters == most).min_by(saving => {
    (at, yarns) = (saving.at, saving.yarns)
    keeps_one = yarns.motif == pairs[at].motif or yarns.background == pairs[at].background
    (
      not keeps_one,
      coloring.awkwardness(bands[at].look.motif, yarns, basket, pairs[..at], pairs.get(at + 1)),
    )
  })
}

fn savings(bands: [Band], usages: [Usage], basket: Basket) -> List<Saving> {
  stocks = Letter.all.map(letter => stock_of(letter, usages, basket))
  clear_pairs = coloring.pairs_in(basket).filter(pair => pair.contrast(basket) >= clear_contrast)
  var found = List<Saving>()
  for at, band in bands {
    if band.is_locked
        or not stocks.any(stock => stock.short > 0 and band.look.yarns.has(stock.letter)) {
      continue
    }

    for yarns in clear_pairs {
      meters = meters_saved(usages[at], yarns, stocks)
      if meters > 0 { found.push(Saving { at, yarns, meters }) }
    }
  }

  found
}

// How one yarn stands, before a change.
data Stock { letter: Letter, amount: Amount?, needed_mm: Int, short: Int }

fn stock_of(letter: Letter, usages: [Usage], basket: Basket) -> Stock {
  amount = amount_of(basket, letter)
  needed_mm = usages.sum(usage => usage.share_of(letter).mm)
  Stock { letter, amount, needed_mm, short: shortfall(with_spare(needed_mm), amount) }
}

// A change that would leave her shorter of any yarn saves nothing.
fn meters_saved(usage: Usage, yarns: Pair, stocks: [Stock]) -> Int {
  recolored = Usage { ..usage, yarns }
  var saved = 0
  for stock in stocks {
    change_mm = recolored.share_of(stock.letter).mm - usage.share_of(stock.letter).mm
    short = shortfall(with_spare(stock.needed_mm + change_mm), stock.amount)
    if short > stock.short { return 0 }
    saved += stock.short - short
  }

  saved
}
