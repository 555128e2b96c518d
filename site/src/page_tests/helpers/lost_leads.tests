// Leads that are lost in a status that belongs to Sales.
import test_tabs { BrowserTab, open_tab }
import ./steps { move, paste, previewing }

// Two leads that are lost on November 2: Acme after 1 hour in Fresh and 2 in Called, and Bolt after
// 2 in Fresh.
pub const two_lost_leads = """
  Acme,2026-11-02 09:00,Fresh
  Acme,2026-11-02 10:00,Called
  Acme,2026-11-02 12:00,Lost
  Bolt,2026-11-02 09:00,Fresh
  Bolt,2026-11-02 11:00,Lost
  """

// Marketing has Fresh, and Sales has Called and then Lost.
pub fn with_lost_in_sales(rows: Str) -> BrowserTab {
  tab = open_tab("/")
  paste(tab, rows)
  move(tab, "Fresh", "Marketing")
  move(tab, "Called", "Sales")
  move(tab, "Lost", "Sales")
  tab
}

// Sales has Called and then Lost. Eon is lost in one week, and reopened and won in the next.
pub fn with_eon_reopened() -> BrowserTab {
  tab = previewing("""
    Eon,2026-11-06 09:00,Called
    Eon,2026-11-06 11:00,Lost
    Eon,2026-11-09 09:00,Called
    Eon,2026-11-09 12:00,Won
    """)
  tab.click("Use these histories")
  move(tab, "Called", "Sales")
  move(tab, "Lost", "Sales")
  tab
}
