// The command, which reads two JSON files and prints the estimate.
import cli
import io
import json { Json }
import system
import time { YearMonth }
import ./estimate
import ./family { Family }
import ./report
import ./rules { Rules }
import ./shortlist { GiftCount }

const default_months = 240

// Estimates whether and when a parent qualifies for help with care costs.
data Options {
  rules: cli.File,
  family: cli.File,
  through: YearMonth?,       // the forecast's last month, which by default makes it 20 years long
  monthly: Bool,             // list every month, and not just those in which the band changes
  latest_gifts: GiftCount?,  // list only the N latest gifts, and any others in the review period
}

Options is cli.Cli {
  rules as "RULES",
  family as "FAMILY",
  through as "--through YYYY-MM",
  latest_gifts as "--latest-gifts N"
}

data BadFile { name: Text, reason: Text }

BadFile is Shown {
  fn text(self) -> Text { "{@name}: {@reason}" }
}

// Unknown names are refused, since a misspelled condition would silently widen an exemption.
fn load<T: Json + Owned>(file: cli.File) -> T {
  bytes = io.read(file.path())
  json.decode_strict<T>(bytes) catch e { fail BadFile { name: file.text(), reason: "{e}" } }
}

fn default_last_month(first_month: YearMonth) -> YearMonth {
  first_month.plus_months(default_months - 1) else YearMonth { year: 9999, month: 12 }
}

fn run(options: Options) -> Text {
  rules = load<Rules>(options.rules)
  family = load<Family>(options.family)
  last_month = options.through else default_last_month(family.first_month)
  found = estimate.of(rules, family, last_month)
  report.text(rules, family, found, options.monthly, options.latest_gifts)
}

fn main() -> u8 {
  options = cli.read<Options>("care-funding") catch e { return cli.report(e) }
  output = run(options) catch e {
    return io.report(1, "care-funding: {system.unquoted_line("{e}")}")
  }

  io.write_stdout(output) catch e {
    return io.report(3, "care-funding: the output is incomplete: {e}")
  }

  0
}
