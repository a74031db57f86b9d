// What's wrong with one line of the crawl's list, or of the rulings.
pub data Complaint { line_number: Int, problem: Text }
