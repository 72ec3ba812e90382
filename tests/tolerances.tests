// Generated tolerances, tried against the words of README.md.

import ../reading { DoesNotFit }
import ../tolerance { AllowanceError }
import ./support/cases { Case }

test "a tolerance is written as it was read, and reads back the same" (case: Case) {
  if case.has_doubtful_term() {
    expect tolerance.parse(case.typed()) fails AllowanceError.doubtful_prefix(_)
    expect tolerance.parse(case.written()) fails AllowanceError.doubtful_prefix(_)
  } else if case.fits() {
    expect tolerance.parse(case.typed()).text() == case.written()
    expect tolerance.parse(case.written()).text() == case.written()
  } else {
    expect tolerance.parse(case.typed()) fails DoesNotFit {}
    expect tolerance.parse(case.written()) fails DoesNotFit {}
  }
}
