// How much of its time limit a search has left.
pub type TimeLeft = plenty | little | nothing

// Little is a fifth. Of the default limit, that's ample for a search that needs a second or two.
pub fn TimeLeft.after(spent: Int, limit: Int) -> TimeLeft {
  if spent >= limit { :nothing } else if spent >= limit - limit / 5 { :little } else { :plenty }
}
