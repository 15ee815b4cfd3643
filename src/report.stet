// The text that the program prints.
import ./hull { Rejection }

pub fn rejection_text(rejection: Rejection) -> Text {
  match rejection {
    :faulty_edges(faults) => {
      listed = faults.map(fault => "\n  {fault}").join("")
      "the mesh has {faults.size.with_noun("faulty edge", "faulty edges")}:{listed}"
    }
    :no_volume => "the mesh encloses no volume"
    :folded(bottom, top) =>
      "the mesh passes through itself, and is inside out between z = {bottom} and z = {top}"
  }
}
