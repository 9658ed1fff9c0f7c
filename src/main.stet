// harvest-shares FARM [REQUESTS] [--json] [--tagged FILE] [--print-tags]
import cli
import io
import json { Json }
import system
import ./farm { Farm, Order }
import ./harvest
import ./printing
import ./report { Report }
import ./sheet { Sheet }

// Shares a farm's trees among signed contracts and this year's requests, and prints a tagging list
// for each field and a forecast of shortages.
data Options {
  farm: cli.File,       // a JSON file of fields, counts, customers and signed contracts
  requests: cli.File?,  // a JSON list of uncommitted orders
  json: Bool,           // print JSON in place of tables
  tagged: cli.File?,    // plan around the tags in this file, which --print-tags printed
  print_tags: Bool,     // print only the plan's tags, as JSON
}

Options is cli.Cli {
  farm as "FARM", requests as "REQUESTS", tagged as "--tagged FILE"
}

data BadInput { message: Text }

// An unknown member is refused, since a misspelled "contracts" or "cut_your_own" would otherwise
// put those trees up for sale.
fn read_json<T: Json + Owned>(file: cli.File) -> T {
  contents = io.read(file.path()) catch e { fail BadInput { message: "{e}" } }
  json.decode_strict<T>(contents) catch e { fail BadInput { message: "{file.path()}: {e}" } }
}

fn make_report(options: Options) -> Report {
  farm = read_json<Farm>(options.farm)
  requests = if options.requests is some(file) { read_json<List<Order>>(file) } else { [] }
  tagged = options.tagged.map(file => read_json<Sheet>(file))
  plan = harvest.plan(farm, requests, tagged) catch e { fail BadInput { message: e.text() } }
  Report(plan)
}

fn main() -> u8 {
  options = cli.read<Options>("harvest-shares", reject_repeats: true) catch e {
    return cli.report(e)
  }

  report = make_report(options) catch e {
    return io.report(2, "harvest-shares: {system.unquoted_line(e.message)}")
  }

  output = if options.print_tags {
    printing.tags_text(report)
  } else if options.json {
    printing.json_text(report)
  } else {
    printing.text(report)
  }

  io.with_stdout(add => add(output)) catch e {
    return io.report(3, "harvest-shares: the output is incomplete: {e}")
  }

  0
}
