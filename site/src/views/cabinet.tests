import test_tabs { css }
import ../helpers { hue_at, open_game, plotted }

with test_tabs

test "each beetle is listed with its record, and is drawn in the colors that its card names" {
  set_time_limit(120s)
  tab = open_game()
  expect tab.texts(css(".cabinet h3")) == ["Beryl", "Lapis", "Amber", "Opal"]
  expect tab.texts(css(".cabinet .record"))[..2] == ["10×172 · 7×208", "9×157 · 5×150"]
  expect tab.texts(css("[aria-label=Beryl] .seen-as")) == ["green", "orange"]
  expect tab.texts(css("[aria-label=Beryl] .met")) == ["green"]
  expect hue_at(tab, ".cabinet [aria-label='Beryl at the window']", 0.52, 0.5) == :green
  expect hue_at(tab, ".cabinet [aria-label='Beryl by candle']", 0.52, 0.5) == :orange
  expect hue_at(tab, ".cabinet [aria-label='Lapis at the window']", 0.52, 0.5) == :blue
}

test "each spectrum peaks at three times the thickness of its own beetle's layers" {
  set_time_limit(120s)
  tab = open_game()
  expect plotted(tab, "[aria-label=Beryl] .plot", 516.0, 0.3) == :green
  expect plotted(tab, "[aria-label=Beryl] .plot", 624.0, 0.2) == :red
  expect plotted(tab, "[aria-label=Beryl] .plot", 468.0, 0.4) == none
  expect plotted(tab, "[aria-label=Lapis] .plot", 468.0, 0.4) == :blue
  expect plotted(tab, "[aria-label=Lapis] .plot", 624.0, 0.2) == none
}
