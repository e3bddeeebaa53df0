// split-orders ORDERS --stock FILE [--bundles FILE] [--distances FILE] [--partial PERCENT]
//   [--shipping-once] --out FOLDER
//
// This is the only module that uses files. It reads every input before it writes anything.
import cli
import error
import file_details
import file_trees
import io
import system
import unix { Process }
import ./back_orders { Percent }
import ./bundles { Bundles }
import ./exports { Export }
import ./plan { Policy, Tables }
import ./regions { Distances }
import ./reports { Report }
import ./sheet { Mistake, Sheet }
import ./stock

// Divides a shop's orders among regional warehouses.
data Options {
  orders: cli.File,      // the shop's export, with a row for each item
  stock: cli.File,       // what each warehouse has
  bundles: cli.File?,    // what each bundle is made of
  distances: cli.File?,  // how far each warehouse's region is from each order's
  partial: Percent?,     // ship what's in stock of an order, if it's this much of the goods' value
  shipping_once: Bool,   // put all of an order's shipping charge on its first parcel
  out: cli.File,         // a new or empty folder for the results
}

Options is cli.Cli {
  orders as "ORDERS", partial as "--partial PERCENT", out as "-o --out FOLDER"
}

table Trouble      | exit_code: u8 {
  mistake_in_input | 1
  unreadable_input | 2
  not_written      | 3
  maybe_written    | 4
}

data Failure { trouble: Trouble, message: Text }

fn load<T: Owned>(file: cli.File, parse: fn(Str) -> T fails Mistake) -> T {
  text = io.read_text(file.path()) catch e {
    fail Failure { trouble: :unreadable_input, message: e.unquoted() }
  }

  parse(text) catch mistake {
    fail Failure { trouble: :mistake_in_input, message: "{file.text()}: {mistake}" }
  }
}

fn load_tables(options: Options) -> Tables {
  (warehouses, stock_sheet) = load(options.stock, text => {
    sheet = Sheet.parse(text)
    (stock.read_warehouses(sheet), sheet)
  })

  Tables {
    stock_sheet,
    warehouses,
    bundles: match options.bundles {
      some(file) => load(file, text => Bundles.of(Sheet.parse(text)))
      none => Bundles.empty()
    },
    distances: match options.distances {
      some(file) => load(file, text => Distances.of(Sheet.parse(text)))
      none => Distances.unknown()
    },
  }
}

// The folder appears whole or not at all. One that has files in it is never replaced, since the
// warehouses may already be shipping from them.
fn save(folder: cli.File, files: [Report]) {
  options = system.TreeOptions {
    max_total_bytes: Size.largest(),
    mode: 0o666,
    allow_empty_target: true,
  }

  file_trees.save_tree_with(folder.path(), options, (edit tree) => {
    for file in files { tree.add_file(file.name, add => add(file.text)) }
  }) catch e {
    if not e.had_no_effect() and may_have_results(folder) {
      fail Failure {
        trouble: :maybe_written,
        message: "the results may have been saved, so look in {folder.text()} before running "
          + "this again: {e.operator_message()}",
      }
    }

    fail Failure { trouble: :not_written, message: explain(folder, e) }
  }
}

// A disk can fail after the folder is in place, and then it may not answer this either.
fn may_have_results(folder: cli.File) -> Bool {
  io.exists("{folder.path()}/{reports.waiting_name}") catch _ { true }
}

fn explain(folder: cli.File, e: error.Error) -> Text {
  // If the disk can't be asked, the save's own error will have to do.
  if (obstacle(folder) catch _ { none }) is some(what) {
    name = folder.text().trim_end_chars("/")
    "{name}: --out can't be {what}, so name a new folder inside it"
  } else if e.code == "exists" {
    "{folder.text()}: it already exists, and --out has to be a new or empty folder"
  } else {
    "couldn't save the results: {e.operator_message()}"
  }
}

// Saving replaces the folder whole. If this is one that can't be replaced even when it's empty,
// returns what kind it is.
fn obstacle(folder: cli.File) -> Text? {
  target = try file_details.metadata(folder.path(), follow: true)
  entry = try file_details.metadata(folder.path(), follow: false)
  names = folder.text().trim_end_chars("/").split('/').list()
  if target.kind is not :folder { return none }
  if names[0] == "." and names.all(name => name is "." | "") { return "the current folder" }
  if names.last() is some("." | "..") { return "a path that ends in . or .." }
  if entry.kind is :link { return "a link" }

  // One with files in it may hold an earlier run's, which matters more than whose it is.
  is_theirs = entry.user != Process.user()
  if is_theirs and io.list_names(folder.path()).is_empty() { "another user's folder" } else { none }
}

fn run(options: Options) {
  // Any other way of printing ends the program if the output is lost, with its own exit code.
  claim never uses Console except [io.write_stdout]

  tables = load_tables(options)
  export = load(options.orders, text => Export.parse(text))
  policy = Policy { partial: options.partial, shipping_once: options.shipping_once }
  planned = plan.split(export, tables, policy)
  save(options.out, reports.render(export, tables, policy, planned))
  io.write_stdout("{reports.summary(policy, planned)}\n") catch e {
    io.print_error("split-orders: the results were saved, but the summary was lost: {e.unquoted()}")
  }
}

fn main() -> u8 {
  // A run that seemed to fail after saving would be run again, and its orders would ship twice.
  claim if run called { (result == 0) == (save returned _) }

  options = cli.read<Options>("split-orders", reject_repeats: true) catch e { return cli.report(e) }
  run(options) catch failure {
    message = system.unquoted_line(failure.message)
    return io.report(failure.trouble.exit_code, "split-orders: {message}")
  }

  0
}
