// These tests run the real main on a simulated machine.
import server/scenarios { CommandResult, run_command, write_file }

with scenarios

const shop_table = """
  feature,kind,value,needs,load:catalog,load:stock
  basket,required,,,40,80
  recommendations,optional,30,,25,
  bundles,optional,10,recommendations,10,
  reviews,optional,5,,25,
  stock-badges,optional,20,,,20
  """

fn in_shop(scene: fn()) {
  scenarios.run(main, autostart: false, files: [("features.csv", shop_table)], scene)
}

test "check reads the table, and says what's wrong with it" {
  in_shop(() => {
    expect run_command("check") == CommandResult { stdout: "features.csv has 5 features\n" }

    write_file("other/features.csv", "feature,kind,value,needs\na,optional,1,b\n")
    expect run_command("-C other check") == CommandResult {
      exit_code: 1,
      stderr: "dimmer: features.csv: a needs b, which isn't in the table\n",
    }
  })
}
