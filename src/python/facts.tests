fn yes(test: Test) -> Fact { Fact { test, holds: true } }
fn no(test: Test) -> Fact { Fact { test, holds: false } }

// The claims take `answer` on trust, so these hold it to what Python does.
expect possibility([]) == :possible
expect possibility([yes(:same(:null)), yes(:is_true)]) == :impossible
expect possibility([no(:same(:null)), no(:is_true)]) == :possible
expect possibility([yes(:equals(:text("a"))), yes(:equals(:text("b")))]) == :impossible
expect possibility([yes(:equals(:text(""))), yes(:is_true)]) == :impossible
expect possibility([yes(:same(:boolean(true))), no(:equals(:number(1)))]) == :impossible
expect possibility([no(:same(:boolean(false))), yes(:equals(:number(0)))]) == :possible
expect possibility([yes(:above(5)), no(:above(3))]) == :impossible
expect possibility([yes(:above(3)), no(:above(5))]) == :possible
expect possibility([yes(:above(0)), yes(:below(1))]) == :only_as_fraction
expect possibility([no(:below(0)), no(:above(0)), yes(:is_true)]) == :impossible
expect possibility([yes(:same(:standard("sys.stdin"))), no(:is_stream)]) == :impossible

expect fits_open_file(no(:same(:null))) and not fits_open_file(no(:is_true))
expect fits_open_file(no(:below(0))) and not fits_open_file(yes(:below(0)))
