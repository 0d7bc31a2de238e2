// The mark on every bill of an attempt that the postmaster has had a hand in.
pub view WithHelp() { <span class="badge with-help">"With help"</span> }
