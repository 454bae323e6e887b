# Rain Gauge Record Intake

An HTTP service that repairs farmers' daily rainfall records, and previews how accepting each repair would change the tank sizes recommended for an installer's open quotes.
