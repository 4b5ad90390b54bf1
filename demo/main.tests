import system { FakeLog, FakeStdout }

test "the demo finds two controls, explains two failures and reports three problems" {
  var stdout = FakeStdout.new()
  with Console = edit stdout, Log = FakeLog.new() { main() }
  expect stdout.out.utf8_lossy() == """
    found button "Save" #save_settings in dialog "Settings"

    found text_box "Email" #email in dialog "Settings"

    nothing matches: label "Print"
      button "Print" #print: it's behind the modal dialog "Settings"

    2 nodes match: role button, name "Save", including behind_modal
      button "Save" #save_file
      button "Save" #save_settings in dialog "Settings"

    no name: text_box #phone in dialog "Settings"
    broken link: label showing "Phone" in dialog "Settings" has label_for "telephone", but no node has that id
    sound alike: button "Save" #save_settings in dialog "Settings", button "Save…" #save_copy in dialog "Settings"

    """
}
