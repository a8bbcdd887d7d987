//! Runs the built caller.

use std::process::{Command, Output};

const SAMPLE: &str = concat!(env!("CARGO_MANIFEST_DIR"), "/../../sample");

fn run(args: &[&str]) -> Output {
    Command::new(env!("CARGO_BIN_EXE_chill-report"))
        .args(args)
        .output()
        .unwrap()
}

// The totals were checked against a separate calculation of the published equations.
#[test]
fn prints_the_sample_orchard() {
    let output = run(&[SAMPLE, "-480"]);
    assert!(output.status.success());
    assert_eq!(
        String::from_utf8(output.stdout).unwrap(),
        "\
hill
  2026-12-01   0.00
  2026-12-02   1.31
  2026-12-03   1.31
  2026-12-04   2.54
  filled 3 h from 2026-12-02 07:00, between 4.500 and 9.300 °C
river
  2026-12-01   0.00
  2026-12-02   1.08  (6 h missing)
  2026-12-03   1.08  (4 h missing)
  2026-12-04   1.84
  refused 10 h from 2026-12-02 18:00
"
    );
}

#[test]
fn bad_arguments_print_no_totals() {
    let one_block = format!("{SAMPLE}/hill");
    let cases: [(&[&str], i32); 5] = [
        (&[], 2),
        (&[SAMPLE, "PST"], 1),
        (&[SAMPLE, "1440"], 1),
        (&["no-such-folder", "0"], 1),
        (&[&one_block, "0"], 1),
    ];
    for (args, code) in cases {
        let output = run(args);
        assert_eq!(output.status.code(), Some(code), "{args:?}");
        assert!(
            output.stdout.is_empty() && !output.stderr.is_empty(),
            "{args:?}"
        );
    }
}
