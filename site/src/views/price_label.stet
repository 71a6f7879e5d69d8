import ../rules/market { Pricing }
import ../rules/town { Town }
import ../session
import ../words { dollars }

// A price's name, and what it comes to in that town this month.
pub view PriceLabel(pricing: Pricing, town: Town) {
  live price = pricing.price(town, session.date)

  {pricing.label}
  if @price > 0 { <span class="cost">" {dollars(@price)}/ton"</span> }
}
