# Which Invoices Were Paid

A TCP server that searches for the invoices behind each lump payment. So far, it only keeps the invoices.
