// A run that gives the report, and all that's promised of it.
import ./accuracy { true_worst }
import ./choice { Goal }
import ./decision { decide }
import ./forecast { is_full_set }
import ./legacy
import ./options { Options }
import ./output { Output }
import ./portfolio
import ./report
import ./tolerance

pub fn run(options: Options) -> Output {
  // The output is the summary, after the members if they were asked for, and nothing else.
  claim if succeeds {
    any report.summary returned summary {
      if options.members {
        any report.member_table returned members { result.text == "{members}\n{summary}" }
      } else {
        result.text == summary
      }
    }
  }

  // The report is of all the policies that were read or made up, and --members is of the same.
  claim before report.summary(policies, _, _, _, _) {
    legacy.made_up_portfolio returned policies
      or any portfolio.parse returned parsed { parsed.policies == policies }
  }

  claim before report.member_table(policies, decided) { report.summary(policies, decided) called }

  // It's of the choice that was made, and of the same policies under every forecast.
  claim before report.summary(policies, decided, fitting, held_out, _) {
    choice.choose(policies: policies, fitting: fitting) returned decided
      and legacy.project_all(policies, :held_out) returned held_out
      and is_full_set(held_out, :held_out)
  }

  // However it came about, what's reported as kept never fits worse than the old selection did.
  claim before report.summary(policies, decided, fitting, _, _) {
    legacy.age_band_selection(policies) returned decided.by_age
      and is_full_set(fitting, :fitting)
      and true_worst(fitting, decided.kept().stand_ins)
        <= true_worst(fitting, decided.by_age.stand_ins)
  }

  // The tolerances are those of --within, and both the choice and the report are given them.
  claim before report.summary(_, decided, _, _, tolerances) {
    if options.within is some(text) {
      tolerances is some(agreed)
        and tolerance.parse(text, _) returned agreed
        and choice.choose(goal: Goal.within(agreed, options.stand_ins)) returned decided
    } else {
      tolerances is none
    }
  }

  // The run is over exactly when the reported selection is, on the fitting forecasts.
  claim if succeeds {
    any report.summary(_, decided, fitting, _, tolerances) returned _ {
      result.is_over == (tolerances is some(agreed) and not agreed.are_met(decided.kept(), fitting))
    }
  }

  decision = decide(options)
  held_out = legacy.project_all(decision.policies, :held_out)
  summary = report.summary(
    decision.policies, decision.choice, decision.fitting, held_out, decision.tolerances,
  )
  Output {
    text: if options.members {
      "{report.member_table(decision.policies, decision.choice)}\n{summary}"
    } else {
      summary
    },
    warnings: decision.warnings,
    is_over: decision.is_over(),
  }
}
