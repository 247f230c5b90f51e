// The command: it reads a folder of CSV files, and prints or saves a report on them.
import cli
import io
import system
import time { Date }
import ./books
import ./calendar { OutOfDates }
import ./chart
import ./curves
import ./forecast { TooLarge }
import ./production { Production }
import ./report
import ./sheet { Mistake }
import ./tables

// Charts a film's planned cost, finished work and real cost. FOLDER holds scenes.csv,
// schedule.csv, filmed.csv, rentals.csv, orders.csv and invoices.csv.
data Options {
  folder: cli.File,
  out: cli.File?,  // save to FILE, in place of printing
  // report as of the end of DATE (default: the latest record's, where closing dates count only
  // once every page is filmed)
  as_of: Date?,
  format: Format = :chart,                 // the SVG chart, or a CSV table by day, scene or rental
  title: Text = "Shooting cost progress",  // the chart's heading
  currency: Text = "$",                    // what the chart writes before an amount
}

pub type Format = chart | days | scenes | rentals

Options is cli.Cli {
  folder as "FOLDER", out as "-o --out FILE", as_of as "--as-of DATE", format as "--format"
}

fn read_files(folder: Path, out: Path?) -> books.Files {
  books.Files {
    scenes: read_input("scenes.csv", "{folder}/scenes.csv", out),
    schedule: read_input("schedule.csv", "{folder}/schedule.csv", out),
    filmed: read_input("filmed.csv", "{folder}/filmed.csv", out),
    rentals: read_input("rentals.csv", "{folder}/rentals.csv", out),
    orders: read_input("orders.csv", "{folder}/orders.csv", out),
    invoices: read_input("invoices.csv", "{folder}/invoices.csv", out),
  }
}

type WouldOverwriteInput {}

fn read_input(name: Str, path: Path, out: Path?) -> Text {
  contents = io.read(path)
  if out is some(target) and io.is_same_file(path, target) { fail WouldOverwriteInput {} }
  sheet.decode(name, contents)
}

fn render(production: Production, options: Options) -> Text {
  as_of = options.as_of else curves.default_date(production)
  match options.format {
    :chart => chart.draw(report.of(production, as_of, options.title, options.currency))
    :days => tables.by_day(curves.of(production, as_of))
    :scenes => tables.by_scene(production, as_of)
    :rentals => tables.by_rental(production, as_of)
  }
}

fn complain(exit_code: u8, message: Str) -> u8 {
  io.report(exit_code, "shootcost: {system.unquoted_line(message)}")
}

fn main() -> u8 {
  options = cli.read<Options>("shootcost") catch e { return cli.report(e) }
  (output, ignored) = {
    reading = books.read(read_files(options.folder.path(), options.out?.path()))
    (render(reading.production, options), reading.ignored)
  } catch e {
    return match e {
      Mistake(mistake) => complain(1, mistake.text())
      TooLarge(_) => complain(1, "the forecast is more than can be counted")
      OutOfDates(_) => complain(1, "the shoot would end after the year 9999")
      WouldOverwriteInput(_) => complain(2, "--out is one of the input files")
      io.Error(error) => complain(2, "{error}")
    }
  }

  for columns in ignored {
    Log.line("shootcost: {system.unquoted_line(columns.text())}")
  }

  io.save_or_print(options.out?.path(), add => add(output)) catch e {
    return complain(3, "the output wasn't written: {e}")
  }

  0
}
