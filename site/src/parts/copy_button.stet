// A button that copies a machine's numbers, and says how that went.
import ../drawing/spreadsheet
import ../rules/machines { Machine }
import ./copier { Copier }

pub view CopyButton(machine: Machine) {
  var notice = ""

  action copy_numbers() {
    restart if running

    // A screen reader only hears a change, and a second press needs its answer too.
    @notice = ""
    answer = await Copier.write(spreadsheet.text(machine))
    @notice = if answer is :copied { "Copied." } else { "This browser wouldn't copy it." }
  }

  // An answer that's still on its way is about the old machine too.
  task forget_old_machine {
    restart on machine.cam, machine.rpm, machine.spring

    copy_numbers.stop()
    @notice = ""
  }

  <div class="copy">
    <button on.click={copy_numbers()}>"Copy the numbers"</button>
    <p role="status">{@notice}</p>
  </div>
}
