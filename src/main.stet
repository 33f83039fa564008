import cli
import io
import system
import ./command_line { Options, repeated_flag }
import ./deadlock { Stuck }
import ./matches
import ./report
import ./rules { Rules }
import ./serving { ByServer }
import ./stakes

fn main() -> u8 {
  // The forecast is for the user's match, with the real odds that its claims suppose.
  claim before matches.forecast(point_odds, rules, first_server) {
    point_odds.is_playable() and any cli.read<Options>(_, _, _, _, _) returned options {
      options.asks_for(point_odds, rules)
        and first_server == (options.first else :a)
        and not options.is_live()
    }
  }

  claim before stakes.analyze(point_odds, rules, board, first_server, with_stakes) {
    any cli.read<Options>(_, _, _, _, _) returned options {
      options.asks_for(point_odds, rules)
        and options.is_live()
        and with_stakes == options.stakes
        and Options.live_score(options, rules) returned (board, first_server)
    }
  }

  // The report is made from that forecast, and isn't written for a match that's refused.
  claim before report.lines(point_odds, rules, forecast) {
    matches.forecast(point_odds, rules, _) returned forecast
  }

  claim before report.live_lines(rules, board, analysis) {
    stakes.analyze(_, rules, board, _, _) returned analysis
  }

  claim before report.endless_notes(analysis, point_odds) {
    stakes.analyze(point_odds, _, _, _, _) returned analysis
  }

  claim before io.write_stdout(_) {
    matches.forecast returned _
      or stakes.analyze returned _
      or (matches.forecast never called
        and stakes.analyze never called
        and cli.read<Options> failed cli.Error { reason: :help, .. })
  }

  // A match is called endless just if its forecast failed, and the message is given that tie.
  claim (result == 1) == (matches.forecast failed _ or stakes.analyze failed _)
  claim before report.refusal(stuck, point_odds) {
    matches.forecast(point_odds, _, _) failed stuck
      or stakes.analyze(point_odds, _, _, _, _) failed stuck
  }

  // Every command line that has no mistake gets its answer.
  claim cli.read<Options> failed _
    or repeated_flag returned some(_)
    or Options.live_score failed _
    or matches.forecast called
    or stakes.analyze called
  claim matches.forecast.calls.size + stakes.analyze.calls.size <= 1
  claim after matches.forecast returned _ { io.write_stdout called }
  claim after matches.forecast failed _ { report.refusal called }
  claim after stakes.analyze returned _ { io.write_stdout called }
  claim after stakes.analyze failed _ { report.refusal called }
  claim if Options.live_score failed _ { result == 2 }

  // All output goes through one call, and the exit code says how that went.
  claim never uses Stdout except [io.write_stdout, cli.read]
  claim before cli.read<Options>(_, _, _, _, prints_help) { not prints_help }
  claim if io.write_stdout failed _ { result == 3 }
  claim if result == 0 { io.write_stdout returned _ }

  options = cli.read<Options>("matchodds", reject_repeats: true, prints_help: false) catch e {
    if e.reason is :help {
      return write_output(e.help.map(line => line.unquoted() + "\n").join(""))
    }

    return report_mistake(e.text())
  }

  if repeated_flag() is some(flag) {
    return report_mistake("{system.unquoted_line(flag)} was given twice")
  }

  point_odds = options.point_odds()
  rules = options.rules()
  if options.is_live() { return answer_live(options, point_odds, rules) }

  first = options.first_server()
  forecast = matches.forecast(point_odds, rules, first) catch stuck {
    return refuse(stuck, point_odds)
  }

  write_report(options, report.describe(rules, first), report.lines(point_odds, rules, forecast))
}

fn answer_live(options: Options, point_odds: ByServer, rules: Rules) -> u8 {
  proved require point_odds.is_playable()

  (board, first) = options.live_score(rules) catch mistake {
    return report_mistake(system.unquoted_line(mistake.message))
  }

  analysis = stakes.analyze(point_odds, rules, board, first, options.stakes) catch stuck {
    return refuse(stuck, point_odds)
  }

  heading = report.describe(rules, first, board)
  figures = report.live_lines(rules, board, analysis)
  write_report(options, heading, figures, report.endless_notes(analysis, point_odds))
}

fn refuse(stuck: Stuck, point_odds: ByServer) -> u8 {
  io.report(1, "matchodds: {system.unquoted_line(report.refusal(stuck, point_odds))}")
}

fn write_report(options: Options, heading: Str, figures: [report.Line], notes: Str = "") -> u8 {
  var output = "{heading}\n{report.percentages(figures, options.places)}{notes}"
  if options.fractions { output.add("\n{report.fractions(figures)}") }
  write_output(output)
}

fn report_mistake(mistake: LogLine) -> u8 { io.report(2, "matchodds: {mistake} (see --help)") }

fn write_output(output: Str) -> u8 {
  io.write_stdout(output) catch e { return io.report(3, "matchodds: output was lost: {e}") }

  0
}
