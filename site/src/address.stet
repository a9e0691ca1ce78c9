// The page's address. One such as "?market=balogun&crowd=7" always opens the same game.
import router
import ./play
import ./rules/market { Market }

pub fn market() -> Market {
  Market.from_name(router.query("market") else "") else :makola
}

pub fn crowd() -> Int? { router.query("crowd")?.to_int() }

// A new visitor first sees the game play itself. A link to a particular crowd skips that.
pub fn asks_for_demo() -> Bool { router.query("crowd") is none }

pub fn asks_for_match() -> Bool { not asks_for_demo() and router.query("players") == "2" }

// What the address has to say, to open the game that's on the screen.
pub live query: Href = if play.is_match {
  "?market={play.game.market.name}&crowd={play.game.seed}&players=2"
} else {
  "?market={play.game.market.name}&crowd={play.game.seed}"
}

// Outside the demo, the address opens the game that's on the screen.
tested claim play.is_demo
  or (router.query("market") == play.game.market.name
    and router.query("crowd")?.to_int() == play.game.seed)

tested claim play.is_demo
  or router.query("players") == (if play.is_match { some("2") } else { none })

// This watches the address too, since Back can change it without loading the page.
task keep_address_true {
  run while not play.is_demo
  restart on @query, router.url

  router.replace(@query)
}
