// The page's state. Views read it, and change it only through the functions here.
import ./rules/bill
import ./rules/editor { Editor }
import ./rules/problems
import ./rules/sample
import ./rules/signatures

var editor = Editor(sample.first_plan)

pub live plan = @editor.plan
pub live folded = signatures.fold(@plan)
pub live cost = bill.total(@plan, @folded)
pub live found = problems.find(@plan)
pub live is_ready = problems.is_ready(@plan)
