// Why a request was refused. The caller gets "ERR", the case's name and its explanation.
pub table Rejection | explanation: Str {
  unknown           | "that isn't a command"
  args              | "the command has the wrong arguments"
  bad               | "a value is malformed or out of range"
  no_cable          | "the depot has no such cable"
  occupied          | "another bus is on that cable"
  duplicate         | "a bus of that name is already plugged in"
  no_bus            | "no bus of that name is plugged in"
  leaving           | "the bus is already leaving"
  over_limit        | "that's more than the site's grid connection can carry"
  too_many          | "there's no room for another cap"
  in_force          | "a cap of that name holds now, so use another name, or UNCAP it first"
  no_cap            | "no cap of that name is booked"
  no_module         | "the depot has no such module"
  interrupted       | "the server stopped before it had finished"
}
