// A run with --csv, and all that's promised of it.
import ./accuracy { true_worst }
import ./choice { Choice }
import ./decision { decide }
import ./export
import ./forecast { is_full_set }
import ./legacy
import ./options { BadInput, Count, Options }
import ./output { Output }
import ./policy { Policy }
import ./portfolio
import ./tolerance

pub fn run(options: Options) -> Output {
  // The output is the CSV and nothing else, with no more stand-ins than were allowed.
  claim if succeeds {
    any export.as_csv(_, selection) returned text {
      result.text == text
        and if options.stand_ins is some(allowed) { selection.stand_ins.size <= allowed }
    }
  }

  // The CSV is of all the policies that were read or made up.
  claim before export.as_csv(policies, _) {
    legacy.made_up_portfolio returned policies
      or any portfolio.parse returned parsed { parsed.policies == policies }
  }

  // It's of the selection that was kept, and of the policies that it was chosen from. So its
  // weights add up to their number, and it never fits worse than the old selection did.
  claim before export.as_csv(policies, selection) {
    any choice.choose(chosen_from, by_age, fitting, _) returned decided {
      chosen_from == policies
        and selection == decided.kept()
        and selection.stand_ins.sum(listed => listed.weight) == policies.size
        and true_worst(fitting, selection.stand_ins) <= true_worst(fitting, by_age.stand_ins)
    }
  }

  // The errors given with it are of its own selection and policies, on all the fitting forecasts.
  claim before export.product_errors(policies, selection, fitting, _) {
    export.as_csv(policies, selection) returned _
      and legacy.project_all(policies, :fitting) returned fitting
      and is_full_set(fitting, :fitting)
  }

  // Those errors are the last of the warnings.
  claim if succeeds {
    any export.product_errors returned lines { result.warnings.last_items(lines.size) == lines }
  }

  // The run is over exactly when the kept selection is over a tolerance of --within, on the fitting
  // forecasts.
  claim if succeeds {
    any choice.choose(_, _, fitting, goal) returned decided {
      if options.within is some(text) {
        goal is :within(agreed, ceiling)
          and tolerance.parse(text, _) returned agreed
          and ceiling == options.stand_ins
          and result.is_over == not agreed.are_met(decided.kept(), fitting)
      } else {
        not result.is_over
      }
    }
  }

  decision = decide(options)
  Output {
    text: kept_as_csv(decision.policies, decision.choice, options.stand_ins),
    warnings: decision.warnings + export.product_errors(
      decision.policies,
      decision.choice.kept(),
      decision.fitting,
      decision.tolerances,
    ),
    is_over: decision.is_over(),
  }
}

// The new selection is made to fit under the ceiling, but the old one may be kept in spite of it.
fn kept_as_csv(policies: [Policy], decided: Choice, ceiling: Count?) -> Text {
  // It's only refused if it has to be.
  claim fails == (ceiling is some(allowed) and decided.kept().stand_ins.size > allowed)

  size = decided.kept().stand_ins.size
  if ceiling is some(allowed) and size > allowed {
    if not decided.keeps_old { panic("the search keeps to --stand-ins") }
    fail BadInput {
      message: "--stand-ins allows {allowed}, but the old selection has {size}, "
        + "and is kept because it fits better than the new one",
    }
  }

  export.as_csv(policies, decided.kept())
}
