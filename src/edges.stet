// An *edge* is a link, or a membership as it leads from the group's owner to its member.
import ./objects { Object }

// Numbers the link names, and then the group names. So a link's label is its LinkName. Each was
// used by a link or a membership, so the Builder's limit keeps them within 32 bits.
pub type Label = u32

pub data Edge { from: Object, label: Label, to: Object }

// An edge as the object that it leads to sees it.
pub data Source { label: Label, from: Object }
