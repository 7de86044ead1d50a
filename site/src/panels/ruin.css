.again { align-self: start; }
