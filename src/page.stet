// The lines to print in reply to one that was typed.
import ./aunties { Remark }
import ./paint { Line, Width }

pub type Page {
  pub readonly width: Width,
  pub readonly lines: List<Line> = [],
  pub readonly is_refusal: Bool = false,  // The line that was typed was turned down.
}

pub fn Page.new(width: Width) -> Page { Page { width } }

pub fn Page.show(edit self, take lines: List<Line>) { @lines += lines }

pub fn Page.say(edit self, remark: Remark) { @show(remark.lines(@width)) }

pub fn Page.tell(edit self, text: Str) { @show(paint.paragraph(text, paint.plain, @width)) }

pub fn Page.gap(edit self) { @lines.push(Line {}) }

pub fn Page.refuse(edit self, why: Remark) {
  @is_refusal = true
  @say(why)
}
