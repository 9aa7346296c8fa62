# Integration Mistakes by Merchant

An HTTP service that checks streams of payment calls against expected orderings and deadlines, and
totals each merchant's violations with a short example of each.
