// The seven figures that the outline and Over time both show, in the order of their columns.
import ../rules/trend { Figures }
import ../words { hours_or_dash, percent }

// `spoken` is what a screen reader says before the figure in a row of the outline. A minor figure
// is left out where there's little room.
pub table Figure | title: Str         | spoken: Str        | is_minor: Bool {
  complete       | "Complete visits"  | "complete visits"  | true
  median         | "Median visit"     | "median"           | false
  onward         | "Went on"          | "went on"          | true
  bounced        | "Bounced back"     | "bounced back"     | true
  returns        | "Returns"          | "returns"          | true
  missed         | "Missed deadlines" | "missed deadlines" | false
  waiting        | "Still waiting"    | "still waiting"    | false
}

pub table explanation(figure: Figure) -> Str {
  :complete => "Visits that have ended"
  :median   => "The median of this row's own complete visits"
  :onward   => "Complete visits that went further down the outline, or were won"
  :bounced  => "Complete visits that were sent back up the outline"
  :returns  => "Visits by a lead that had been here before"
  :missed   => "Response deadlines missed in this row's statuses"
  :waiting  => "Leads that are here now. They're in no median."
}

pub fn Figure.text_in(self, figures: Figures) -> Text {
  match self {
    :complete => figures.complete.with_commas()
    :median => hours_or_dash(figures.median)
    :onward => percent(figures.onward, figures.complete)
    :bounced => figures.bounced.with_commas()
    :returns => figures.returns.with_commas()
    :missed => figures.missed.with_commas()
    :waiting => figures.waiting.with_commas()
  }
}

// A zero or a dash is drawn faintly.
pub fn is_nothing(text: Str) -> Bool { text is "0" | "–" }
