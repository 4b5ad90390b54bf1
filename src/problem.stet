// What an audit reports.

import ./element { Element }

pub type Problem =
  | unnamed(Element)  // A control that has no name.
  | broken_link(BrokenLink)
  | sound_alike(List<Element>)  // Siblings with the same role, whose names sound the same.

// `holder` is the node that has the link, and `id` is what the link refers to.
pub data BrokenLink { holder: Element, kind: LinkKind, id: Text, fault: LinkFault }

pub type LinkKind = labelled_by | label_for

// A link with several faults is reported for the first.
pub table LinkFault | explanation: Str {
  missing           | "no node has that id"
  duplicated        | "several nodes have that id"
  circular          | "the labels lead back to where they began"
  blank             | "the label says nothing"
}

pub Problem is Shown {
  fn text(self) -> Text {
    match self {
      :unnamed(control) => "no name: {control}"
      :broken_link(link) => "broken link: {link.holder} has {link.kind.name} \"{link.id}\", but {link.fault.explanation}"
      :sound_alike(siblings) => "sound alike: {siblings.map(sibling => "{sibling}").join(", ")}"
    }
  }
}
