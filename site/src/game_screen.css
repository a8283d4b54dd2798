#working li { align-items: center }
#working .number { font-size: 1.1rem }
#record li > div, #record li > div > small { white-space: normal; overflow-wrap: anywhere }
