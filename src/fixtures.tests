// Helpers that the tests of several modules share.
import ./chart
import ./chord { Detail }
import ./progression { Progression, Sound }
import ./tune { Tune }

pub fn tune_of(bars: Str) -> Tune {
  Tune.new(chart.parse(chart.split("Title: Test\n" + bars)[0]))
}

pub fn pattern_of(symbols: Str, detail: Detail = :exact) -> List<Sound> {
  Progression.new(symbols.words().map(symbol => chord.parse(symbol)?.harmony()), detail).changes
}
