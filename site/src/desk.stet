// The page's state. Views read it, and change it only through the functions here.
import ./rules/editor { Editor }
import ./rules/sample
import ./rules/signatures

var editor = Editor(sample.first_plan)

pub live plan = @editor.plan
pub live folded = signatures.fold(@plan)
