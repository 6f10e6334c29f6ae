fn texts(line: Str) -> Text { split(line).map(word => word.text).join("|") }

expect texts("2026-03-14_Water bill, 1,234.50€") == "2026|03|14|water|bill|1,234.50|€"
expect texts("WaterBill.INV1042 (#7)") == "water|bill|inv|1042|#|7"
expect texts("Mu\u{308}ller") == texts("MÜLLER")
expect texts("EDFBill PDFs") == "edf|bill|pdfs"
expect texts(" .. ") == ""
expect split("a..b - c").map(word => word.gap) == ["", "..", " - "]
