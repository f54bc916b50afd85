// Drives work permits through issue, isolation, suspension and closure.

pub module

must be proved
