My brother Walter found Father's will behind the flour bin, and told nobody for eleven years.
