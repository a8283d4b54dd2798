#working li { align-items: center }
#working .number { font-size: 1.1rem }
#record { overflow-wrap: anywhere }
