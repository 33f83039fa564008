import cli
import io
import system
import ./command_line { Options, repeated_flag }
import ./deadlock { Stuck }
import ./live
import ./matches
import ./notation { Mistake }
import ./report { Report }
import ./serving { ByServer }
import ./stakes { Stakes }

fn main() -> u8 {
  // The forecast is for the user's match, with the real odds that its claims suppose.
  claim before matches.forecast(point_odds, rules, first_server) {
    point_odds.is_playable() and any cli.read<Options>(_, _, _, _, _) returned options {
      options.asks_for(point_odds, rules)
        and first_server == (options.first else :a)
        and not options.is_live()
    }
  }

  // Only the stakes ask about any other score, and only once the user's own has its forecast.
  claim before live.forecast(point_odds, rules, board, first_server) {
    any cli.read<Options>(_, _, _, _, _) returned options {
      options.asks_for(point_odds, rules)
        and options.is_live()
        and (Options.live_score(options, rules) returned (board, first_server)
          or (options.stakes and live.forecast returned _))
    }
  }

  claim before Stakes.at(point_odds, rules, board, first_server) {
    any cli.read<Options>(_, _, _, _, _) returned options {
      options.stakes and live.forecast(point_odds, rules, board, first_server) returned _
    }
  }

  // The report is made from that forecast, and isn't written for a match that's refused.
  claim before Report.usual(point_odds, rules, first_server, forecast) {
    matches.forecast(point_odds, rules, first_server) returned forecast
  }

  claim before Report.live(point_odds, rules, board, first_server, forecast, _) {
    Options.live_score(_, rules) returned (board, first_server)
      and live.forecast(point_odds, rules, board, first_server) returned forecast
  }

  claim before io.write_stdout(_) {
    matches.forecast returned _
      or live.forecast returned _
      or (matches.forecast never called
        and live.forecast never called
        and cli.read<Options> failed cli.Error { reason: :help, .. })
  }

  // It has the stakes at that score just if they're asked for.
  claim before Report.live(point_odds, rules, board, first_server, _, stakes) {
    any cli.read<Options>(_, _, _, _, _) returned options {
      if stakes is some(found) {
        options.stakes and Stakes.at(point_odds, rules, board, first_server) returned found
      } else {
        not options.stakes
      }
    }
  }

  // A match is called endless just if its own forecast failed, and the message is given that tie.
  claim (result == 1)
    == (matches.forecast failed _ or (live.forecast failed _ and Stakes.at never called))
  claim before report.refusal(stuck, point_odds) {
    matches.forecast(point_odds, _, _) failed stuck
      or any Options.live_score(_, rules) returned (board, first_server) {
        live.forecast(point_odds, rules, board, first_server) failed stuck
      }
  }

  // Every command line that has no mistake gets its answer.
  claim cli.read<Options> failed _
    or repeated_flag returned some(_)
    or Options.live_score failed _
    or matches.forecast called
    or live.forecast called
  claim matches.forecast.calls.size + live.forecast.calls.size <= 1 or Stakes.at called
  claim matches.forecast.calls.size + Stakes.at.calls.size <= 1
  claim after matches.forecast returned _ { io.write_stdout called }
  claim after matches.forecast failed _ { report.refusal called }
  claim after live.forecast returned _ { io.write_stdout called }
  claim Stakes.at called or after live.forecast failed _ { report.refusal called }
  claim if Options.live_score failed _ { result == 2 }

  // All output goes through one call, and the exit code says how that went.
  claim never uses Stdout except [io.write_stdout, cli.read]
  claim before cli.read<Options>(_, _, _, _, prints_help) { not prints_help }
  claim if io.write_stdout failed _ { result == 3 }
  claim if result == 0 { io.write_stdout returned _ }

  options = cli.read<Options>("matchodds", reject_repeats: true, prints_help: false) catch e {
    if e.reason is :help {
      return write_output(e.help.map(line => line.unquoted() + "\n").join(""))
    }

    return report_mistake(e.text())
  }

  if repeated_flag() is some(flag) {
    return report_mistake("{system.unquoted_line(flag)} was given twice")
  }

  answer = (if options.is_live() { live_report(options) } else { usual_report(options) }) catch e {
    return match e {
      Mistake(mistake) => report_mistake(system.unquoted_line(mistake.message))
      Stuck(stuck) => refuse(stuck, options.point_odds())
    }
  }

  write_output(answer.printed(options.places, options.fractions))
}

fn usual_report(options: Options) -> Report {
  point_odds = options.point_odds()
  rules = options.rules()
  first_server = options.first_server()
  forecast = matches.forecast(point_odds, rules, first_server)
  Report.usual(point_odds, rules, first_server, forecast)
}

fn live_report(options: Options) -> Report {
  point_odds = options.point_odds()
  rules = options.rules()
  (board, first_server) = options.live_score(rules)
  forecast = live.forecast(point_odds, rules, board, first_server)
  stakes = if options.stakes { Stakes.at(point_odds, rules, board, first_server) } else { none }
  Report.live(point_odds, rules, board, first_server, forecast, stakes)
}

fn refuse(stuck: Stuck, point_odds: ByServer) -> u8 {
  io.report(1, "matchodds: {system.unquoted_line(report.refusal(stuck, point_odds))}")
}

fn report_mistake(mistake: LogLine) -> u8 { io.report(2, "matchodds: {mistake} (see --help)") }

fn write_output(output: Str) -> u8 {
  io.write_stdout(output) catch e { return io.report(3, "matchodds: output was lost: {e}") }

  0
}
