{"drivings":{"7":"llllllllllllllllllllllllllllllllllllllllllllllllllllllllllllrrrrrrrrrsssssssssssssssssssssssssssssssssssssssssssssssssssssssssssssssssssslllllllsssrrrrrrrsrsrsrssssssssssssssssssssssssllllllllslssrrrrrrrrlllsssssssssssssssssssssssssssssssssssssssssllllllllsllllssssslsssslssslsssllllllllllllslrrsslssslsslsslrrrrrrrrrrrrrsrsrssrsssslllllllllrrrrrrrllllllllllllllllrssssssslllllllllrsssssssssssssssssssssssssssssssssssssssssssssssssrrrrrrrrslllllllllllllllllllllllllrsssssssrrrrrrrrsllsssssssssssssssssssssssssssssssssssssssllllllllllssssssssssssslslslsssssssssssssssssssssssssssssssssllllllssssssrrrrrrssssssssssssrssssrsssrsssrsssrrrrrrrrrrrrrrrrrrrrrrsrsrsrrsrssrsrrrrrrrrllllrrsrrrrsrssssssssssssssssssssssssrrrrrrrrrrrrrssssssssssssssssslllllllllllllllrrrrrrrrrrrrrrrrrrrsssssssslllllsssssrrrrrsrslllllllssslsssslssssssssslllllllsrrrrrrrrrrrrrrrrrrrssssrssrsssrssslllssssssssssssrrrrrrlllsssssssssssrrrrrrsrrsrssllllssssssssslrrrrrrrsrrrrrrrrslllllllllllllssssssssssssssssssssssssssrrrrrrsssrrrrrrsssrssrsssrsssssssssssssssslsssssslsslslslslsllslslsllslslslslslllllllllrrrsssssslslslslsssslssrrrssrslllllllllllrsssssssslllllllllllllllllllllsslslslsslslsslssslsrrrrrrrrrrsrsssssssssssssssssslllllllllllllllllllslrrrrrrrrrrrrrrrlllllllllllllsssrrrrrrrsrlllssssssssssssssssssslllslslslsslsslslslsssssssssssslssssllllllllllrrsssssllllllllllllllllllllsrrrrrrssssssslllllllllllllrrrrrrrrsssssssslllllsslssssssssssssssssssssssssllllllllllssssssssssllllllslrrrrrrsrlllllsssssssssslrrrrsrsssrssssrslllllllrrrrrrrrllsssssrrrrsrslllllssssrrrrrrrrrrrrrrrrrrrrrrrrrrrrrrrrrrrrrrrrrrrrrrrrrrssrssrssssrssssrssssssssrsssssssssssrrrrrrrrrrlsssssssssssssssssssssssssssllllllslsllllllllrrrrrrrrssssssllllllllllllllllllllllllllllllllllllllllrssssssssslsslslssrrrrrssssssrsssssllllllllllllllssslllslslsslllllllllllssssssssslsssssssssssssssssssssssssssssrrrrrrrrsrsrslssssssssrssrssrlssssrrrrsssrsssrssrsssrssssssssrsssssssssssssssssssssssssrsssssrrrrrrrrrrrrrrrssssssllllssssrrrrrrrssrrrrrrrrsssrssllllllllrrrrssssssssssssllllllllllllllllllllllllllsslsssslssrrrrssssss"}}
