// What the tests of several modules share: settings, short traces, and the figures in a report.
import ./free_list { Policy }
import ./traces { Event }

pub const bytewise = Policy { fit: :first, alignment: 1, header: 0 }
pub const aligned = Policy { fit: :first, alignment: 8, header: 0 }
pub const padded = Policy { fit: :first, alignment: 8, header: 8 }

// A comma and a space can stand for a newline.
pub fn events_of(text: Str) -> List<Event> {
  (traces.parse(text.replace(", ", "\n")) catch _ { panic("{text} isn't a trace") }).events
}

pub fn printed_region(printed: Str) -> Size {
  Size(printed.cut_text("--region ").1?.cut(' ').0.to_int() else panic("no region"))
}

pub fn printed_work(printed: Str) -> Size {
  digits = printed.cut_text("# Cut from ").1?.cut_text(" of ").1?.cut(' ').0 else panic("no work")
  Size(digits.replace(",", "").to_int() else panic("it's a number"))
}
