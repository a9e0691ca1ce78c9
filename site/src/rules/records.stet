// The player's best results, which are saved in the browser.
import json { Json }
import ./market { Market }

// The leads at closing that earn one, two and three stars.
pub const star_leads = [1, 6, 12]

pub fn stars_for(lead: Int) -> Int { star_leads.count(needed => lead >= needed) }

expect [-3, 0, 1, 5, 6, 11, 12, 60].map(stars_for) == [0, 0, 1, 1, 2, 2, 3, 3]

// The widest winning lead at each market, by the market's name.
pub type Records { best_leads: Map<Text, Int> = Map() }
pub Records is Json

pub fn Records.new() -> Records { Records {} }

// This is 0 until the player has won there.
pub fn Records.best_lead(self, market: Market) -> Int { @best_leads.get(market.name) else 0 }

pub fn Records.note(edit self, market: Market, lead: Int) {
  claim @best_lead(market) == max((old self).best_lead(market), lead)
  claim every other: Market {
    other == market or @best_lead(other) == (old self).best_lead(other)
  }

  if lead > @best_lead(market) { @best_leads[market.name] = lead }
}
